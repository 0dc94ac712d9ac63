// The C side of linux.stet. It needs Linux 5.6 or later.
//
// Only the thread that began a trace may go on with it, so these are all called from main's task.
#include <dirent.h>
#include <errno.h>
#include <fcntl.h>
#include <limits.h>
#include <linux/audit.h>
#include <linux/kcmp.h>
#include <poll.h>
#include <signal.h>
#include <stdio.h>
#include <stdlib.h>
#include <string.h>
#include <sys/file.h>
#include <sys/ioctl.h>
#include <sys/mman.h>
#include <sys/param.h>
#include <sys/prctl.h>
#include <sys/ptrace.h>
#include <sys/resource.h>
#include <sys/socket.h>
#include <sys/stat.h>
#include <sys/syscall.h>
#include <sys/uio.h>
#include <sys/wait.h>
#include <time.h>
#include <unistd.h>
#include "stet.h"

#if defined(__x86_64__)
#define NATIVE_ARCH AUDIT_ARCH_X86_64
#elif defined(__aarch64__)
#define NATIVE_ARCH AUDIT_ARCH_AARCH64
#else
#error "add this processor's AUDIT_ARCH"
#endif

static StetOutcome fail_in(const char *call) { return stet_fail("%s: %s", call, strerror(errno)); }

// Whether a call failed only because its task or descriptor is gone, or may not be inspected.
static bool is_out_of_sight(void) {
  return errno == ESRCH || errno == ENOENT || errno == EBADF || errno == EACCES || errno == EPERM;
}

// Arguments, variables and paths all come from the kernel, so they have no zero byte.
static char *c_string(Bytes bytes) {
  char *string = stet_allocate(bytes.size + 1);
  if (bytes.size > 0) memcpy(string, bytes.data, bytes.size);
  return string;
}

// The array ends with a null pointer.
static char **c_strings(BytesList list) {
  char **strings = stet_allocate((list.size + 1) * sizeof *strings);
  for (size_t i = 0; i < list.size; i++) strings[i] = c_string(list.data[i]);
  return strings;
}

static BytesList linux_variables(void) {
  BytesList variables = {0};
  for (char **entry = environ; *entry; entry++) stet_push(&variables, stet_bytes(*entry, strlen(*entry)));
  return variables;
}

static void mask_alarm(int how) {
  sigset_t alarm;
  sigemptyset(&alarm);
  sigaddset(&alarm, SIGALRM);
  pthread_sigmask(how, &alarm, NULL);
}

static void do_nothing(int signal) { (void)signal; }

// waitpid has no time limit, so a timer interrupts it. Waiting for SIGCHLD instead doesn't work,
// since the runtime's other threads may take that signal first.
static bool start_alarm(void) {
  mask_alarm(SIG_BLOCK);
  sigaction(SIGALRM, &(struct sigaction){.sa_handler = do_nothing}, NULL);
  struct sigevent event = {.sigev_notify = SIGEV_THREAD_ID, .sigev_signo = SIGALRM, ._sigev_un._tid = gettid()};
  struct timespec period = {.tv_nsec = 50 * 1000 * 1000};
  timer_t timer;
  return timer_create(CLOCK_MONOTONIC, &event, &timer) == 0 &&
         timer_settime(timer, 0, &(struct itimerspec){period, period}, NULL) == 0;
}

static int copy_descriptor(pid_t process, int descriptor) {
  int handle = syscall(SYS_pidfd_open, process, 0);
  if (handle < 0) return -1;
  int copy = syscall(SYS_pidfd_getfd, handle, descriptor, 0);
  int error = errno;
  close(handle);
  errno = error;
  return copy;
}

// A container may forbid these calls. Every task would then look private, and we'd see nothing.
static bool can_inspect_descriptors(void) {
  int copy = copy_descriptor(getpid(), 2);
  if (copy < 0) return false;
  bool is_same = syscall(SYS_kcmp, getpid(), getpid(), KCMP_FILE, 2, copy) == 0;
  close(copy);
  return is_same;
}

// Runs in the child, once it's traced. It returns only if it fails.
static void become_script(char **words, const char *folder, char **variables, const char *input) {
  sigset_t no_signals;
  sigemptyset(&no_signals);
  signal(SIGPIPE, SIG_DFL);
  sigprocmask(SIG_SETMASK, &no_signals, NULL);
  environ = variables;
  if (chdir(folder) < 0 || setenv("PWD", folder, 1) < 0 || dup2(2, 1) < 0) return;
  if (*input) {
    int descriptor = open(input, O_RDONLY | O_CLOEXEC);
    if (descriptor < 0 || dup2(descriptor, 0) < 0) return;
  }
  execvp(words[0], words);
}

// Returns whether the child got as far as its exec. That event is left for linux_wait.
static bool reaches_exec(pid_t child) {
  for (;;) {
    siginfo_t info;
    if (waitid(P_PID, child, &info, WEXITED | WSTOPPED | WNOWAIT) < 0) {
      if (errno == EINTR) continue;
      return false;
    }
    if (info.si_code != CLD_TRAPPED) return false;
    int event = info.si_status >> 8;
    if (event == PTRACE_EVENT_EXEC) return true;
    ptrace(PTRACE_CONT, child, 0, (long)(event ? 0 : info.si_status));
  }
}

static StetOutcome linux_start(BytesList words, Bytes folder, BytesList variables, Bytes input,
                               StetOutcome ok(int64_t result)) {
  char **arguments = c_strings(words), **environment = c_strings(variables);
  char *folder_path = c_string(folder), *input_path = c_string(input);

  if (!can_inspect_descriptors()) return fail_in("this system won't let descriptors be compared");
  if (!start_alarm()) return fail_in("timer");

  // The child says when it can be traced, and then waits until it is.
  int gate[2];
  char byte;
  int *child_error = mmap(NULL, sizeof(int), PROT_READ | PROT_WRITE, MAP_SHARED | MAP_ANONYMOUS, -1, 0);
  if (child_error == MAP_FAILED) return fail_in("mmap");
  if (socketpair(AF_UNIX, SOCK_STREAM | SOCK_CLOEXEC, 0, gate) < 0) return fail_in("socketpair");
  pid_t child = fork();
  if (child < 0) return fail_in("fork");
  if (child == 0) {
    close(gate[1]);
    // The runtime makes its process private, and only root could trace a copy of that.
    prctl(PR_SET_DUMPABLE, 1);
    if (write(gate[0], "", 1) == 1 && read(gate[0], &byte, 1) == 1)
      become_script(arguments, folder_path, environment, input_path);
    *child_error = errno;
    _exit(127);
  }

  close(gate[0]);
  long options = PTRACE_O_TRACESYSGOOD | PTRACE_O_TRACEFORK | PTRACE_O_TRACEVFORK |
                 PTRACE_O_TRACECLONE | PTRACE_O_TRACEEXEC | PTRACE_O_EXITKILL;
  bool is_traced = read(gate[1], &byte, 1) == 1 && ptrace(PTRACE_SEIZE, child, 0, options) == 0 &&
                   write(gate[1], "", 1) == 1;
  int error = errno;
  close(gate[1]);
  bool has_started = is_traced && reaches_exec(child);
  if (is_traced) error = *child_error ? *child_error : EINTR;
  munmap(child_error, sizeof(int));
  if (has_started) return ok(child);

  waitpid(child, NULL, 0);
  return stet_fail("can't %s %s: %s", is_traced ? "run" : "trace", arguments[0], strerror(error));
}

enum { NO_DESCRIPTOR = -1 };

static Stop entering(int source, CallKindOrNone kind, int target, BufferList buffers) {
  return (Stop){.kind = Stop_entering, .entering = {{source >= 0, source}, kind, {target >= 0, target}, buffers}};
}

static Stop reading(int source, CallKindOrNone kind, BufferList buffers) {
  return entering(source, kind, NO_DESCRIPTOR, buffers);
}

static Stop writing(int target, BufferList buffers) {
  return entering(NO_DESCRIPTOR, (CallKindOrNone){0}, target, buffers);
}

static BufferList one_buffer(uint64_t address, uint64_t size) {
  BufferList buffers = {0};
  stet_push(&buffers, (Buffer){address, size});
  return buffers;
}

static ssize_t copy_memory(pid_t task, uint64_t address, void *copy, size_t size) {
  return process_vm_readv(task, &(struct iovec){copy, size}, 1, &(struct iovec){(void *)address, size}, 1, 0);
}

// Returns no buffers if the vector can't be seen.
static BufferList buffers_in(pid_t task, uint64_t address, uint64_t count) {
  struct iovec vector[IOV_MAX];
  BufferList buffers = {0};
  if (count > IOV_MAX || copy_memory(task, address, vector, count * sizeof *vector) != (ssize_t)(count * sizeof *vector))
    return buffers;
  for (size_t i = 0; i < count; i++) stet_push(&buffers, (Buffer){(uint64_t)vector[i].iov_base, vector[i].iov_len});
  return buffers;
}

static CallKind kind_of_seek(int64_t offset, int whence) {
  if (whence != SEEK_CUR) return (CallKind){.kind = CallKind_seek};
  return offset == 0 ? (CallKind){.kind = CallKind_tell} : (CallKind){.kind = CallKind_skip, .skip = offset};
}

static bool is_lock_command(int command) {
  return command == F_SETLK || command == F_GETLK || command == F_OFD_SETLK || command == F_OFD_GETLK;
}

// A call that's given an offset of its own leaves the descriptor's position alone.
static CallKindOrNone unless(bool has_offset, int kind) { return (CallKindOrNone){!has_offset, {.kind = kind}}; }

static Stop decode_entry(pid_t task, uint64_t number, const uint64_t *arguments) {
  const CallKindOrNone plain_read = {true, {CallKind_read}}, no_position = {0};
  const BufferList no_buffers = {0};
  int first = arguments[0];
  switch (number) {
    case SYS_read: return reading(first, plain_read, one_buffer(arguments[1], arguments[2]));
    case SYS_readv: return reading(first, plain_read, buffers_in(task, arguments[1], arguments[2]));
    case SYS_preadv2:
      return reading(first, unless((int64_t)arguments[3] != -1, CallKind_read), buffers_in(task, arguments[1], arguments[2]));
    case SYS_pread64:
    case SYS_preadv: return reading(first, no_position, no_buffers);
    case SYS_mmap: if (!(arguments[3] & MAP_ANONYMOUS)) return reading(arguments[4], no_position, no_buffers); break;
    case SYS_lseek: return reading(first, (CallKindOrNone){true, kind_of_seek(arguments[1], arguments[2])}, no_buffers);
    case SYS_write: return writing(first, one_buffer(arguments[1], arguments[2]));
    case SYS_writev:
    case SYS_pwritev2: return writing(first, buffers_in(task, arguments[1], arguments[2]));
    case SYS_copy_file_range: return reading(first, unless(arguments[1], CallKind_read), no_buffers);
    case SYS_sendfile: return entering(arguments[1], unless(arguments[2], CallKind_send), first, no_buffers);
    case SYS_splice: return entering(first, unless(arguments[1], CallKind_splice), arguments[2], no_buffers);
    case SYS_tee: return entering(first, no_position, arguments[1], no_buffers);
    // This reads or writes, by which end of a pipe it's given.
    case SYS_vmsplice:
      return entering(first, (CallKindOrNone){true, {CallKind_splice}}, first, buffers_in(task, arguments[1], arguments[2]));
    case SYS_exit_group: return (Stop){.kind = Stop_checkpoint};
    case SYS_flock: if (arguments[1] & LOCK_NB) return (Stop){.kind = Stop_locking}; break;
    case SYS_fcntl: if (is_lock_command(arguments[1])) return (Stop){.kind = Stop_locking}; break;
  }
  return (Stop){.kind = Stop_other};
}

static Stop decode_system_call(pid_t task) {
  struct __ptrace_syscall_info info;
  if (ptrace(PTRACE_GET_SYSCALL_INFO, task, sizeof info, &info) > 0) {
    if (info.arch != NATIVE_ARCH) return (Stop){.kind = Stop_checkpoint};
    if (info.op == PTRACE_SYSCALL_INFO_ENTRY) return decode_entry(task, info.entry.nr, info.entry.args);
    if (info.op == PTRACE_SYSCALL_INFO_EXIT && info.exit.rval == -ENOEXEC) return (Stop){.kind = Stop_refused};
    if (info.op == PTRACE_SYSCALL_INFO_EXIT)
      return (Stop){.kind = Stop_leaving, .leaving = {!info.exit.is_error, info.exit.rval}};
  }
  return (Stop){.kind = Stop_other};
}

static Stop decode_stop(pid_t task, int status) {
  if (WIFEXITED(status))
    return (Stop){.kind = Stop_ended, .ended = {.kind = Ending_exited, .exited = WEXITSTATUS(status)}};
  if (WIFSIGNALED(status))
    return (Stop){.kind = Stop_ended, .ended = {.kind = Ending_killed, .killed = WTERMSIG(status)}};

  int number = WSTOPSIG(status), event = status >> 16;
  if (number == (SIGTRAP | 0x80)) return decode_system_call(task);
  if (event == 0) return (Stop){.kind = Stop_signaled, .signaled = number};
  if (event == PTRACE_EVENT_STOP) return (Stop){.kind = number == SIGTRAP ? Stop_other : Stop_suspended};

  unsigned long other_task;
  if (ptrace(PTRACE_GETEVENTMSG, task, 0, &other_task) < 0 || other_task == 0) return (Stop){.kind = Stop_other};
  if (event == PTRACE_EVENT_EXEC) return (Stop){.kind = Stop_executed, .executed = other_task};
  return (Stop){.kind = Stop_forked, .forked = other_task};
}

// Takes every waiting event, so that a busy task can't keep another from being served.
static StetOutcome linux_wait(StetOutcome ok(EventListOrNone result)) {
  int status;
  mask_alarm(SIG_UNBLOCK);
  pid_t task = waitpid(-1, &status, __WALL);
  mask_alarm(SIG_BLOCK);
  if (task < 0 && errno == ECHILD) return ok((EventListOrNone){0});
  if (task < 0 && errno != EINTR) return fail_in("waitpid");

  EventList events = {0};
  for (; task > 0; task = waitpid(-1, &status, __WALL | WNOHANG))
    stet_push(&events, (Event){task, decode_stop(task, status)});
  return ok((EventListOrNone){true, events});
}

// A task that was killed meanwhile can't be restarted, and linux_wait reports its end.
static StetOutcome restart(int request, pid_t task, long signal, StetOutcome ok(void)) {
  return ptrace(request, task, 0, signal) == 0 || errno == ESRCH ? ok() : fail_in("ptrace");
}

static StetOutcome linux_resume(int64_t task, int64_t signal, StetOutcome ok(void)) {
  return restart(PTRACE_SYSCALL, task, signal, ok);
}

static StetOutcome linux_leave_suspended(int64_t task, StetOutcome ok(void)) {
  return restart(PTRACE_LISTEN, task, 0, ok);
}

static void linux_kill(int64_t task) { kill(task, SIGKILL); }

static StetOutcome linux_read_proc(int64_t task, Text name, StetOutcome ok(BytesOrNone result)) {
  char path[128];
  snprintf(path, sizeof path, "/proc/%d/task/%d/%s", (int)task, (int)task, name.data);
  int file = open(path, O_RDONLY | O_CLOEXEC);
  if (file < 0) return is_out_of_sight() ? ok((BytesOrNone){0}) : fail_in(path);

  Bytes contents = {0};
  char block[4096];
  ssize_t size;
  while ((size = read(file, block, sizeof block)) > 0) stet_append(&contents, block, size);
  int error = errno;
  close(file);
  errno = error;
  return size == 0 || is_out_of_sight() ? ok((BytesOrNone){size == 0, contents}) : fail_in(path);
}

static BytesOrNone linux_read_path(int64_t task, uint64_t address) {
  char name[64], path[PATH_MAX];
  snprintf(name, sizeof name, "/proc/%d/mem", (int)task);
  int memory = open(name, O_RDONLY | O_CLOEXEC);
  if (memory < 0) return (BytesOrNone){0};
  ssize_t size = pread(memory, path, sizeof path, address);
  close(memory);
  char *end = size > 0 ? memchr(path, 0, size) : NULL;
  return end ? (BytesOrNone){true, stet_bytes(path, end - path)} : (BytesOrNone){0};
}

static Bytes linux_read_memory(int64_t task, BufferList buffers, int64_t size) {
  if (buffers.size == 0 || size == 0) return (Bytes){0};
  uint8_t *contents = stet_allocate(size);
  size_t done = 0;
  for (size_t i = 0; i < buffers.size && done < (size_t)size; i++) {
    size_t wanted = MIN(buffers.data[i].size, size - done);
    if (copy_memory(task, buffers.data[i].address, contents + done, wanted) != (ssize_t)wanted) break;
    done += wanted;
  }
  return (Bytes){contents, done};
}

static FileIdOrNone linux_identify(Bytes path) {
  struct stat file;
  if (stat(c_string(path), &file) < 0) return (FileIdOrNone){0};
  return (FileIdOrNone){true, {file.st_dev, file.st_ino}};
}

static StetOutcome linux_descriptors(int64_t task, StetOutcome ok(IntList result)) {
  char path[64];
  snprintf(path, sizeof path, "/proc/%d/fd", (int)task);
  IntList numbers = {0};
  DIR *folder = opendir(path);
  if (!folder) return is_out_of_sight() ? ok(numbers) : fail_in(path);
  for (struct dirent *entry; (entry = readdir(folder));)
    if (entry->d_name[0] != '.') stet_push(&numbers, atoi(entry->d_name));
  closedir(folder);
  return ok(numbers);
}

typedef struct { char text[64]; } Link;

static Link link_to(pid_t task, int descriptor) {
  Link link;
  snprintf(link.text, sizeof link.text, "/proc/%d/fd/%d", task, descriptor);
  return link;
}

// A named pipe's link has its path. The link's own permissions are those of the descriptor.
static PipeEndOrNone linux_pipe_end(int64_t task, int64_t descriptor) {
  Link link = link_to(task, descriptor);
  char target[32] = {0};
  unsigned long inode;
  struct stat mode;
  if (readlink(link.text, target, sizeof target - 1) < 0 || sscanf(target, "pipe:[%lu]", &inode) != 1 ||
      lstat(link.text, &mode) < 0)
    return (PipeEndOrNone){0};
  return (PipeEndOrNone){true, {{inode}, mode.st_mode & S_IRUSR, mode.st_mode & S_IWUSR}};
}

// An end that we kept would stop a writer from being killed, or a reader from finding the end. So
// whoever calls this closes it again at once.
static int open_pipe(Link link, int flags, PipeId pipe) {
  int end = open(link.text, flags | O_NONBLOCK | O_NOCTTY | O_CLOEXEC);
  struct stat file;
  if (end < 0 || (fstat(end, &file) == 0 && S_ISFIFO(file.st_mode) && file.st_ino == pipe.inode)) return end;
  close(end);
  return -1;
}

// This opens the end that the task has too, so nobody can tell.
static IntOrNone linux_count_unread(int64_t task, int64_t descriptor, PipeId pipe) {
  PipeEndOrNone held = linux_pipe_end(task, descriptor);
  if (!held.is_some) return (IntOrNone){0};
  int unread = 0, end = open_pipe(link_to(task, descriptor), held.value.can_read ? O_RDONLY : O_WRONLY, pipe);
  if (end < 0) return (IntOrNone){0};
  bool is_counted = ioctl(end, FIONREAD, &unread) == 0;
  close(end);
  return (IntOrNone){is_counted, unread};
}

static Bytes linux_peek(int64_t task, int64_t descriptor, PipeId pipe) {
  Bytes contents = {0};
  int copy[2], end = open_pipe(link_to(task, descriptor), O_RDONLY, pipe);
  if (end < 0) return contents;
  if (pipe2(copy, O_CLOEXEC | O_NONBLOCK) == 0) {
    fcntl(copy[1], F_SETPIPE_SZ, fcntl(end, F_GETPIPE_SZ));
    tee(end, copy[1], INT_MAX, SPLICE_F_NONBLOCK);
    char block[16384];
    for (ssize_t size; (size = read(copy[0], block, sizeof block)) > 0;) stet_append(&contents, block, size);
    close(copy[0]);
    close(copy[1]);
  }
  close(end);
  return contents;
}

// Most of our descriptors are left for the openings of the list, which can't do without.
static PinOrNone linux_pin(int64_t task, int64_t descriptor) {
  struct rlimit limit;
  int pin = open(link_to(task, descriptor).text, O_PATH | O_CLOEXEC);
  bool is_spare = pin >= 0 && getrlimit(RLIMIT_NOFILE, &limit) == 0 && (rlim_t)pin < limit.rlim_cur / 4;
  if (pin >= 0 && !is_spare) close(pin);
  return (PinOrNone){is_spare, {pin}};
}

static void linux_unpin(Pin pin) { close(pin.descriptor); }

// A pipe whose ends were all closed opens as a new, empty one. Only a writing end can tell.
static IntOrNone linux_count_pinned(Pin pin, PipeId pipe) {
  int unread = 0;
  struct pollfd end = {.fd = open_pipe(link_to(getpid(), pin.descriptor), O_WRONLY, pipe)};
  if (end.fd < 0) return (IntOrNone){0};
  bool is_counted = ioctl(end.fd, FIONREAD, &unread) == 0 && poll(&end, 1, 0) == 0;
  close(end.fd);
  return (IntOrNone){is_counted, unread};
}

static StetOutcome linux_borrow(int64_t process, int64_t descriptor, StetOutcome ok(BorrowedOrNone result)) {
  int copy = copy_descriptor(process, descriptor);
  if (copy < 0) return is_out_of_sight() ? ok((BorrowedOrNone){0}) : fail_in("pidfd_getfd");

  struct stat file;
  char nothing;
  bool is_readable = fstat(copy, &file) == 0 && S_ISREG(file.st_mode) && pread(copy, &nothing, 0, 0) == 0;
  if (!is_readable) close(copy);
  return ok((BorrowedOrNone){is_readable, {copy}});
}

static void linux_give_up(Borrowed file) { close(file.descriptor); }

static StetOutcome linux_shares_position(int64_t task, int64_t descriptor, Borrowed file, StetOutcome ok(bool result)) {
  long order = syscall(SYS_kcmp, task, getpid(), KCMP_FILE, descriptor, file.descriptor);
  return order >= 0 || is_out_of_sight() ? ok(order == 0) : fail_in("kcmp");
}

static StetOutcome linux_position(Borrowed file, StetOutcome ok(int64_t result)) {
  off_t position = lseek(file.descriptor, 0, SEEK_CUR);
  return position >= 0 ? ok(position) : fail_in("lseek");
}

static BorrowedOrNone linux_make_scratch(Bytes folder) {
  int file = open(c_string(folder), O_TMPFILE | O_RDWR | O_CLOEXEC, 0600);
  return (BorrowedOrNone){file >= 0, {file}};
}

// A write past the limit on a file's size would kill us.
static bool linux_append(Borrowed file, Bytes bytes) {
  struct rlimit limit;
  off_t size = lseek(file.descriptor, 0, SEEK_END);
  return size >= 0 && getrlimit(RLIMIT_FSIZE, &limit) == 0 && size + bytes.size <= limit.rlim_cur &&
         write(file.descriptor, bytes.data, bytes.size) == (ssize_t)bytes.size;
}

static StetOutcome linux_read_from(Borrowed file, int64_t start, StetOutcome ok(Bytes result)) {
  Bytes contents = {0};
  char block[16384];
  ssize_t size;
  while ((size = pread(file.descriptor, block, sizeof block, start + contents.size)) > 0)
    stet_append(&contents, block, size);
  return size == 0 ? ok(contents) : fail_in("reading the list");
}
