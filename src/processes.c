// The C side of processes.stet.
// cc:
#include "stet.h"
#include <sched.h>
#include <stdlib.h>
#include <sys/syscall.h>
#include <sys/wait.h>
#include <unistd.h>

static Reaped processes_reap(void) {
  int status;
  pid_t pid = waitpid(-1, &status, WNOHANG | __WALL);
  if (pid == 0) return (Reaped){.kind = Reaped_all_running};
  if (pid < 0) return (Reaped){.kind = Reaped_no_children};
  int code = WIFEXITED(status) ? WEXITSTATUS(status) : 128 + WTERMSIG(status);
  return (Reaped){.kind = Reaped_ended, .ended = {pid, code}};
}

static bool processes_resets_on_fork(void) {
  int policy = sched_getscheduler(0);
  return policy >= 0 && (policy & SCHED_RESET_ON_FORK);
}

static bool processes_is_child(int64_t pid) {
  siginfo_t info;
  return waitid(P_PID, pid, &info, WEXITED | WNOHANG | WNOWAIT | __WALL) == 0;
}

static bool processes_is_in_own_group(int64_t pid) { return getpgid(pid) == getpgrp(); }

struct Handle { int fd; };

static Handle *processes_Handle_open(int64_t pid) {
  int fd = syscall(SYS_pidfd_open, pid, 0);
  if (fd < 0) return NULL;

  // Handles mustn't use up the descriptors that it takes to read /proc.
  Handle *handle = fd < sysconf(_SC_OPEN_MAX) / 2 ? malloc(sizeof *handle) : NULL;
  if (handle) handle->fd = fd; else close(fd);
  return handle;
}

static bool processes_Handle_signal(Handle *self, int64_t number) {
  return syscall(SYS_pidfd_send_signal, self->fd, number, NULL, 0) == 0;
}

static void processes_free_Handle(Handle *self) {
  close(self->fd);
  free(self);
}
