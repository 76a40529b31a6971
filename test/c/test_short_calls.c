// DEFERLOG_PACK has a route for each count of strings and numbers. This compares each with
// deferlog_pack, byte for byte. As with any function, what counts is what the strings hold once all of
// the arguments have been evaluated.
#include "check.h"

// What the calls log. Each has a name of one letter, by which `arg_named` finds it.
static long a, e;
static unsigned long b, f;
static double c, g;
static void *d, *h;
static const char *s, *t, *u, *v;
static deferlog_Arg x;
static deferlog_Arg args[128];

static deferlog_Arg any_number(uint8_t kind) { return (deferlog_Arg){.kind = kind, .unsigned_ = random_bits()}; }

// All of the strings are in here.
static char text[201];

static const char *any_string(void) {
  return random_below(10) ? text + 200 - random_below(random_below(2) ? 40 : 200) : NULL;
}

// Moves a zero byte, which makes some strings longer and others shorter.
static void change_strings(void) {
  static size_t zero_at;
  if (zero_at < 200) text[zero_at] = (char)(1 + random_below(255));
  zero_at = random_below(2) ? 200 : random_below(200);
  text[zero_at] = 0;
}

static deferlog_Arg arg_named(char name) {
  if (name < 's' || name > 'v') return args[(int)name];

  const char *string = (const char *[]){s, t, u, v}[name - 's'];
  return string ? deferlog_sized_string(string, strlen(string)) : (deferlog_Arg){.kind = deferlog_Arg_null_string};
}

static void choose_values(void) {
  for (int i = 0; i < 8; i++) args['a' + i] = any_number((uint8_t)(i % 4));
  a = args['a'].signed_, e = args['e'].signed_, b = args['b'].unsigned_, f = args['f'].unsigned_;
  c = deferlog_double_of(args['c'].float_bits), g = deferlog_double_of(args['g'].float_bits);
  d = (void *)args['d'].pointer, h = (void *)args['h'].pointer;
  s = any_string(), t = any_string(), u = any_string(), v = any_string();
  x = args['x'] = arg_named("abcdvvvv"[random_below(8)]);
}

static uint8_t by_macro[400];

// `call` is the text of the macro's arguments.
static void compare(const char *call, size_t size, uint32_t n, deferlog_IntOrNoRoom got) {
  deferlog_Arg list[16];
  size_t count = 0;
  for (const char *comma = call; (comma = strchr(comma + 1, ','));) list[count++] = arg_named(comma[2]);

  uint8_t by_function[sizeof by_macro];
  memset(by_function, 0xee, sizeof by_function);
  deferlog_IntOrNoRoom expected = deferlog_pack((deferlog_MutableBytes){by_function, size}, n, (deferlog_ArgSlice){list, count});
  CHECK(got.kind == expected.kind);
  CHECK(got.kind == deferlog_IntOrNoRoom_ok ? got.ok == expected.ok : got.failed.needed == expected.failed.needed);
  CHECK(memcmp(by_macro, by_function, sizeof by_macro) == 0);
}

#define TRY(...) (memset(by_macro, 0xee, sizeof by_macro), compare(#__VA_ARGS__, size, n, DEFERLOG_PACK(by_macro, size, __VA_ARGS__)))

// From here on, evaluating any argument changes the strings.
#define a (change_strings(), a)
#define b (change_strings(), b)
#define c (change_strings(), c)
#define d (change_strings(), d)
#define e (change_strings(), e)
#define f (change_strings(), f)
#define g (change_strings(), g)
#define h (change_strings(), h)
#define s (change_strings(), s)
#define t (change_strings(), t)
#define u (change_strings(), u)
#define v (change_strings(), v)
#define x (change_strings(), x)

int main(void) {
  for (size_t i = 0; i < 200; i++) text[i] = (char)(1 + random_below(255));

  for (int round = 0; round < 20000; round++) {
    choose_values();
    size_t size = random_below(sizeof by_macro + 1);
    uint32_t n = (uint32_t)random_bits();

    TRY(n), TRY(n, d), TRY(n, c, a), TRY(n, b, d, a), TRY(n, a, b, c, d), TRY(n, e, d, c, b, a);
    TRY(n, c, g, a, e, d, b), TRY(n, h, g, f, e, d, c, b), TRY(n, a, b, c, d, e, f, g, h);

    TRY(n, s), TRY(n, s, c), TRY(n, b, s, a), TRY(n, a, b, c, s), TRY(n, d, s, c, b, a);
    TRY(n, s, g, a, e, d, b), TRY(n, h, g, f, e, s, c, b), TRY(n, a, b, c, d, e, f, g, s);

    TRY(n, s, t), TRY(n, s, b, t), TRY(n, a, d, s, t), TRY(n, s, t, c, b, a);
    TRY(n, c, s, a, e, t, b), TRY(n, s, g, f, e, d, c, t), TRY(n, a, b, c, d, e, f, s, t);

    TRY(n, s, t, u), TRY(n, s, c, t, u), TRY(n, s, d, t, b, u), TRY(n, c, s, t, u, d, b);
    TRY(n, h, s, f, t, d, u, b), TRY(n, a, b, c, d, e, s, t, u);

    // These have too many arguments or strings for a route, or a type that's only known now.
    TRY(n, a, b, c, d, e, f, g, h, s), TRY(n, s, t, a, u, v), TRY(n, x), TRY(n, a, x, s, c);
  }
}
