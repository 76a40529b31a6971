# Builds the library into $work, for a script that begins with `. test/c/build.sh`.

stet build --lib c deferlog.stet -o "$work/c"
sanitizers="-fsanitize=address,undefined -fno-sanitize-recover=all"

# Takes the name that the program gets in $work, and then its sources and any more flags.
build() {
  name=$1
  shift
  cc -std=c11 -O2 -Wall -Wextra -Werror -I"$work/c" -Iinclude -Itest/c "$@" \
    "$work/c/libdeferlog.a" -pthread -lm -o "$work/$name"
}
