// Copies its standard input to its standard output, in the way that its argument names.
#define _GNU_SOURCE
#include <fcntl.h>
#include <string.h>
#include <sys/mman.h>
#include <sys/sendfile.h>
#include <sys/uio.h>
#include <unistd.h>

static char buffer[1 << 16];

static void write_in_two(ssize_t size) {
  writev(1, (struct iovec[]){{buffer, size / 2}, {buffer + size / 2, size - size / 2}}, 2);
}

// This is how the cat of some systems works.
static void splice_through_pipe(void) {
  int ends[2];
  pipe(ends);
  for (ssize_t size; (size = splice(0, NULL, ends[1], NULL, sizeof buffer, 0)) > 0;)
    while (size > 0) size -= splice(ends[0], NULL, 1, NULL, size, 0);
}

int main(int count, char **words) {
  const char *way = words[count - 1];
  struct iovec halves[] = {{buffer, 3}, {buffer + 3, sizeof buffer - 3}};
  ssize_t size;
  if (!strcmp(way, "vectors")) while ((size = readv(0, halves, 2)) > 0) write_in_two(size);
  if (!strcmp(way, "sendfile")) while (sendfile(1, 0, NULL, sizeof buffer) > 0) {}
  if (!strcmp(way, "splice")) while (splice(0, NULL, 1, NULL, sizeof buffer, 0) > 0) {}
  if (!strcmp(way, "splice-twice")) splice_through_pipe();

  // These only copy a short input.
  if (!strcmp(way, "offset")) sendfile(1, 0, &(off_t){0}, sizeof buffer);
  if (!strcmp(way, "pread")) write(1, buffer, pread(0, buffer, sizeof buffer, 0));
  if (!strcmp(way, "mmap")) write(1, mmap(NULL, 1, PROT_READ, MAP_SHARED, 0, 0), lseek(0, 0, SEEK_END));
  if (!strcmp(way, "tee")) tee(0, 1, sizeof buffer, 0);
  if (!strcmp(way, "vmsplice")) vmsplice(1, &(struct iovec){buffer, vmsplice(0, halves, 2, 0)}, 1, 0);
  return 0;
}
