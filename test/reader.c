// Uses its standard input in the way that its argument names.
#define _GNU_SOURCE
#include <fcntl.h>
#include <pthread.h>
#include <sched.h>
#include <string.h>
#include <sys/file.h>
#include <sys/mman.h>
#include <sys/prctl.h>
#include <sys/sendfile.h>
#include <sys/stat.h>
#include <sys/uio.h>
#include <unistd.h>

static char buffer[4096];

static void *read_input(void *unused) {
  read(0, buffer, sizeof buffer);
  return unused;
}

static void *read_zeros(void *unused) {
  char zeros[100];
  for (int file = open("/dev/zero", O_RDONLY);;) read(file, zeros, sizeof zeros);
  return unused;
}

static void *become_cat(void *unused) {
  execlp("cat", "cat", NULL);
  return unused;
}

static void *read_own_opening(void *unused) {
  unshare(CLONE_FILES);
  dup2(open("list", O_RDONLY), 0);
  return read_input(unused);
}

static void in_thread(void *work(void *)) {
  pthread_t thread;
  pthread_create(&thread, NULL, work, NULL);
  pthread_join(thread, NULL);
}

// Nothing shows who moves the position while a private process reads.
static void nibble_in_private(void) {
  prctl(PR_SET_DUMPABLE, 0);
  while (read(0, buffer, 4) > 0) {}
}

// It's the pipe's only holder for a while before it reads, and closes it before it exits.
static void read_late_in_private(void) {
  prctl(PR_SET_DUMPABLE, 0);
  usleep(300000);
  read(0, buffer, 12);
  close(0);
}

static void ask_position_until_end(void) {
  struct stat list;
  fstat(0, &list);
  while (lseek(0, 0, SEEK_CUR) < list.st_size) {}
}

static void step_back_often(void) {
  for (int turn = 0; turn < 3000; turn++) lseek(0, -1, SEEK_CUR);
}

// Locks the list and reads it, many times over. Closing it has to let go of the lock each time.
static int lock_often(const char *way) {
  for (int turn = 0; turn < 20; turn++) {
    int list = open("list", O_RDWR);
    struct flock whole = {.l_type = F_WRLCK}, found = whole;
    if (!strcmp(way, "lock-flock") && flock(list, LOCK_EX | LOCK_NB) < 0) return 9;
    if (!strcmp(way, "lock-process") && fcntl(list, F_SETLK, &whole) < 0) return 9;
    if (!strcmp(way, "lock-opening") && fcntl(list, F_OFD_SETLK, &whole) < 0) return 9;
    if (!strcmp(way, "lock-ask") || !strcmp(way, "lock-ask-opening")) {
      fcntl(list, strcmp(way, "lock-ask") ? F_OFD_GETLK : F_GETLK, &found);
      if (found.l_type != F_UNLCK || fcntl(list, F_OFD_SETLKW, &whole) < 0) return 9;
    }
    read(list, buffer, 6);
    close(list);
  }
  return 0;
}

int main(int count, char **words) {
  const char *way = words[count - 1];
  struct iovec vector = {buffer, sizeof buffer};
  int ends[2];
  pipe(ends);

  // Another thread keeps the process's read counter moving.
  pthread_t noise;
  pthread_create(&noise, NULL, read_zeros, NULL);

  if (!strcmp(way, "readv")) readv(0, &vector, 1);
  if (!strcmp(way, "preadv2")) preadv2(0, &vector, 1, -1, 0);
  if (!strcmp(way, "sendfile")) sendfile(ends[1], 0, NULL, sizeof buffer);
  if (!strcmp(way, "splice")) splice(0, NULL, ends[1], NULL, sizeof buffer, 0);
  if (!strcmp(way, "seek")) lseek(0, 1000, SEEK_END);
  if (!strcmp(way, "thread")) in_thread(read_input);
  if (!strcmp(way, "exec")) in_thread(become_cat);
  if (!strcmp(way, "unshare")) in_thread(read_own_opening);
  if (!strcmp(way, "pread")) pread(0, buffer, sizeof buffer, 0);
  if (!strcmp(way, "mmap")) buffer[0] = *(char *)mmap(NULL, 1, PROT_READ, MAP_SHARED, 0, 0);
  if (!strcmp(way, "private") && prctl(PR_SET_DUMPABLE, 0) == 0) read_input(NULL);
  if (!strcmp(way, "write")) write(0, "INV-X\n", 6);
  if (!strcmp(way, "nibble")) nibble_in_private();
  if (!strcmp(way, "private-late")) read_late_in_private();
  if (!strcmp(way, "private-elsewhere") && prctl(PR_SET_DUMPABLE, 0) == 0) read(open("list", O_RDONLY), buffer, 1);
  if (!strcmp(way, "tell")) ask_position_until_end();
  if (!strcmp(way, "back")) step_back_often();
  if (!strncmp(way, "lock-", 5)) return lock_often(way);
  return 0;
}
