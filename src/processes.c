// The C side of processes.stet.
// cc:
#include "stet.h"
#include <sched.h>
#include <signal.h>
#include <spawn.h>
#include <stdlib.h>
#include <string.h>
#include <sys/prctl.h>
#include <sys/syscall.h>
#include <sys/wait.h>
#include <unistd.h>

static Reaped processes_reap(void) {
  int status;
  pid_t pid = waitpid(-1, &status, WNOHANG | __WALL);
  if (pid == 0) return (Reaped){.kind = Reaped_all_running};
  if (pid < 0) return (Reaped){.kind = Reaped_no_children};
  int code = WIFEXITED(status) ? WEXITSTATUS(status) : 128 + WTERMSIG(status);
  return (Reaped){.kind = Reaped_ended, .ended = {pid, code}};
}

static bool processes_resets_on_fork(void) {
  int policy = sched_getscheduler(0);
  return policy >= 0 && (policy & SCHED_RESET_ON_FORK);
}

static bool processes_is_child(int64_t pid) {
  siginfo_t info;
  return waitid(P_PID, pid, &info, WEXITED | WNOHANG | WNOWAIT | __WALL) == 0;
}

static bool processes_is_in_own_group(int64_t pid) { return getpgid(pid) == getpgrp(); }

static StetOutcome processes_start_copy(BytesList arguments, StetOutcome ok(int64_t result)) {
  char **words = calloc(arguments.size + 1, sizeof *words);
  if (!words) abort();
  for (size_t at = 0; at < arguments.size; at++) {
    words[at] = strndup((const char *)arguments.data[at].data, arguments.data[at].size);
    if (!words[at]) abort();
  }

  // If SIGCHLD was ignored when the tool started, Linux would discard the copy's exit code.
  signal(SIGCHLD, SIG_DFL);

  sigset_t none;
  sigemptyset(&none);
  posix_spawnattr_t attributes;
  posix_spawnattr_init(&attributes);
  posix_spawnattr_setsigmask(&attributes, &none);
  posix_spawnattr_setflags(&attributes, POSIX_SPAWN_SETSIGMASK);

  pid_t pid;
  int error = posix_spawn(&pid, "/proc/self/exe", NULL, &attributes, words, environ);
  posix_spawnattr_destroy(&attributes);
  for (char **word = words; *word; word++) free(*word);
  free(words);
  return error ? stet_fail("%s", strerror(error)) : ok(pid);
}

static void processes_end_with_parent(void) { prctl(PR_SET_PDEATHSIG, SIGKILL); }

struct Handle { int fd; };

static Handle *processes_Handle_open(int64_t pid) {
  int fd = syscall(SYS_pidfd_open, pid, 0);
  if (fd < 0) return NULL;

  // Handles mustn't use up the descriptors that it takes to read /proc.
  Handle *handle = fd < sysconf(_SC_OPEN_MAX) / 2 ? malloc(sizeof *handle) : NULL;
  if (handle) handle->fd = fd; else close(fd);
  return handle;
}

static bool processes_Handle_signal(Handle *self, int64_t number) {
  return syscall(SYS_pidfd_send_signal, self->fd, number, NULL, 0) == 0;
}

static void processes_free_Handle(Handle *self) {
  close(self->fd);
  free(self);
}
