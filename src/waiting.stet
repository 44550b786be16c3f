// A wait ends early if its task is canceled, as by Ctrl-C, and the work then has to stop too.
import tasks

pub data Interrupted {}

pub fn sleep(time: Duration) {
  if tasks.sleep(time) is not :woke { fail Interrupted {} }
}
