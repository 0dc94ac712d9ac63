// with_environment FILE PROGRAM [ARGUMENT...] runs the program with just the entries in FILE, which
// each end in a zero byte. Unlike env, it can repeat a name or leave out the "=".
#include <stdio.h>
#include <unistd.h>

int main(int count, char **words) {
  static char *entries[1000];
  FILE *file = fopen(words[1], "re");
  char **next = entries;
  while (getdelim(next, &(size_t){0}, 0, file) > 0) next++;
  *next = NULL;
  execve(words[2], words + 2, entries);
  return 127;
}
