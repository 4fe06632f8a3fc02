// Lets simulated time pass.
import tasks

pub fn pause(time: Duration) { expect tasks.sleep(time) == :woke }
