# A careless reader
With no request: clean
Cancel ann before it starts:
  ann still holds mailbox
  bo is stuck waiting to lock mailbox
  sender is stuck waiting to lock mailbox
Cancel ann after step 1, lock(mailbox):
  ann still holds mailbox
  bo is stuck waiting to lock mailbox
  sender is stuck waiting to lock mailbox
Cancel ann in step 2, wait_for(has_mail, letters), waiting on has_mail:
  ann still holds mailbox
  bo is stuck waiting to regain mailbox after a signal, in its wait on has_mail
  sender is stuck waiting to lock mailbox
Cancel ann in step 2, wait_for(has_mail, letters), waiting to regain mailbox after a signal:
  ann still holds mailbox
  bo is stuck waiting to regain mailbox after a signal, in its wait on has_mail
  sender is stuck waiting to lock mailbox
Cancel ann in step 2, wait_for(has_mail, letters), woken by a signal:
  ann still holds mailbox
  bo is stuck waiting to regain mailbox after a signal, in its wait on has_mail
  sender is stuck waiting to lock mailbox
Cancel ann after step 2, wait_for(has_mail, letters):
  ann still holds 1 of letters
Cancel ann after step 3, acquire(letters):
  ann still holds 1 of letters
Cancel ann after step 4, unlock(mailbox):
  ann still holds 1 of letters
Cancel ann after step 5, test_cancel: clean
Cancel ann after step 6, consume(letters): clean

# A careful reader
Clean under 100 of 100 schedules

# Canceling ann just after she's signaled
ann's wakeup goes to bo
ann: resume, is canceled
ann: cleanup unlock(mailbox)
ann: finish as canceled
bo: resume
bo: protect
bo: acquire(letters)
bo: cleanup unlock(mailbox)
bo: test_cancel
bo: consume(letters)
bo: unprotect
bo: finish as completed
