// The C side of kernel.stet.
// cc:
#include "stet.h"
#include <errno.h>
#include <sched.h>
#include <stdlib.h>
#include <string.h>
#include <sys/resource.h>
#include <sys/syscall.h>
#include <unistd.h>

// The first version of struct sched_attr, which only recent C libraries declare.
typedef struct {
  uint32_t size, policy;
  uint64_t flags;
  int32_t nice;
  uint32_t level;
  uint64_t runtime, deadline, period;
} Attributes;

enum { reset_on_fork = 1 };

static Attributes attributes_of(Priority priority) {
  switch (priority.kind) {
    case Priority_idle: return (Attributes){.policy = SCHED_IDLE};
    case Priority_batch: return (Attributes){.policy = SCHED_BATCH, .nice = priority.batch};
    case Priority_nice: return (Attributes){.policy = SCHED_OTHER, .nice = priority.nice};
    case Priority_rr: return (Attributes){.policy = SCHED_RR, .level = priority.rr};
    case Priority_fifo: return (Attributes){.policy = SCHED_FIFO, .level = priority.fifo};
    case Priority_unmanaged: break;
  }
  abort();  // The operation's `require` rules this out.
}

// Returns 0, or sets errno. Either way of setting is one call, so a thread is never half changed.
static long set_attributes(pid_t tid, Attributes wanted) {
  Attributes current = {0};
  if (syscall(SYS_sched_getattr, tid, &current, sizeof current, 0) != 0) return -1;

  // Unlike sched_setattr, this keeps a time slice that the program chose.
  bool has_nice = wanted.policy == SCHED_OTHER || wanted.policy == SCHED_BATCH;
  if (has_nice && wanted.policy == current.policy) return setpriority(PRIO_PROCESS, tid, wanted.nice);

  // The program may rely on this flag, and it takes CAP_SYS_NICE to clear it.
  wanted.flags = current.flags & reset_on_fork;
  wanted.size = sizeof wanted;
  return syscall(SYS_sched_setattr, tid, &wanted, 0);
}

static Answer kernel_set_priority(int64_t tid, Priority to) {
  if (set_attributes(tid, attributes_of(to)) == 0) return (Answer){.kind = Answer_done};
  if (errno == ESRCH) return (Answer){.kind = Answer_gone};
  return (Answer){.kind = Answer_refused, .refused = stet_string(strerror(errno))};
}
