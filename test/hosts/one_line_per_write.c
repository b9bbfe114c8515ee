// Runs a command and passes its output on, but fails unless each of its writes is just one whole line.
#include <stdio.h>
#include <string.h>
#include <sys/socket.h>
#include <sys/wait.h>
#include <unistd.h>

int main(int argc, char **argv) {
  // This kind of socket keeps each write apart from the next.
  int ends[2];
  if (argc < 2 || socketpair(AF_UNIX, SOCK_SEQPACKET, 0, ends)) return 125;
  pid_t child = fork();
  if (child < 0) return 125;
  if (child == 0) {
    dup2(ends[1], STDOUT_FILENO);
    close(ends[0]);
    execv(argv[1], argv + 1);
    return 125;
  }
  close(ends[1]);

  static char written[1 << 16];
  for (ssize_t size; (size = read(ends[0], written, sizeof written)) > 0;) {
    if (memchr(written, '\n', size) != written + size - 1) {
      fprintf(stderr, "a write of %zd bytes isn't one whole line\n", size);
      return 125;
    }
    fwrite(written, 1, size, stdout);
  }

  int status;
  return wait(&status) == child && WIFEXITED(status) ? WEXITSTATUS(status) : 125;
}
