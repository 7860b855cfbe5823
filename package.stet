stet 55 sha384:26ddffcae810c9e652173bd82c143449b901fbec22662ef3d37be99e9c436ea6b13803723d2f2c6d0cbd96cded67af8a

// All that this program may access. If its code needs more, stet check says what to add.
limits src/main.stet
  may listen on $--listen
  may read $BACKUP_SENT, $--roster, /etc/localtime, /usr/share/zoneinfo
  may edit $--data, $--outbox

  // Every change to the queue goes through the functions whose claims cover it, and is saved.
  only src/talk may use src/commands.respond
  only src/commands may use src/saving.stet
  only src/saving may use server/saved_state.Database.change
  only src/saving may use src/delivery.accept, src/delivery.cancel, src/delivery.move
  only src/delivery may use src/state.State.queue, src/state.State.cancel, src/state.State.move, src/state.State.release, src/state.State.put_off, src/state.State.remove_delivered
  nobody may use saved_state.Tx.skip_proof, saved_state.Tx.rollback, saved_state.Tx.dry_run

  // The rule about jobs only looks at lines that change, so nothing else may add or remove a job.
  only src/delivery may use jobs.Queue.add, jobs.Queue.run, jobs.when_due
  nobody may use jobs.Queue.remove_for, jobs.Queue.cancel

  // A page that's written some other way could be early, or a repeat.
  only src/delivery may use src/outbox.add_page
  only src/main, src/outbox, src/shift may use files

  // The roster in use only changes by a RELO.
  only src/commands may use src/reloading.stet
  only src/reloading may use src/shift.reload
  only src/shift may use src/shift.Shift.replace
