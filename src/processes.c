// The C side of processes.stet.
// cc:
#include "stet.h"
#include <sched.h>
#include <sys/wait.h>
#include <unistd.h>

static Reaped processes_reap(void) {
  int status;
  pid_t pid = waitpid(-1, &status, WNOHANG | __WALL);
  if (pid == 0) return (Reaped){.kind = Reaped_all_running};
  if (pid < 0) return (Reaped){.kind = Reaped_no_children};
  int code = WIFEXITED(status) ? WEXITSTATUS(status) : 128 + WTERMSIG(status);
  return (Reaped){.kind = Reaped_ended, .ended = {pid, code}};
}

static bool processes_resets_on_fork(void) {
  int policy = sched_getscheduler(0);
  return policy >= 0 && (policy & SCHED_RESET_ON_FORK);
}

static bool processes_is_child(int64_t pid) {
  siginfo_t info;
  return waitid(P_PID, pid, &info, WEXITED | WNOHANG | WNOWAIT | __WALL) == 0;
}

static bool processes_is_in_own_group(int64_t pid) { return getpgid(pid) == getpgrp(); }
