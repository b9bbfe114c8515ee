// Runs a command whose input is a connection, which gives a short text from our own input and is then reset.
#include <stdio.h>
#include <sys/socket.h>
#include <unistd.h>

int main(int argc, char **argv) {
  char text[4096];
  ssize_t size = fread(text, 1, sizeof text, stdin);
  int ends[2];
  if (argc < 2 || !feof(stdin) || socketpair(AF_UNIX, SOCK_STREAM, 0, ends)) return 125;
  if (write(ends[0], text, size) != size) return 125;

  // Closing one end with a byte unread resets the other, once that has read what was sent to it.
  if (write(ends[1], "x", 1) != 1 || close(ends[0])) return 125;
  dup2(ends[1], STDIN_FILENO);
  execv(argv[1], argv + 1);
  return 125;
}
