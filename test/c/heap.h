// Counts each thread's uses of the heap, which the address sanitizer reports once `watch_heap` is called.
#pragma once
#include "check.h"

int __sanitizer_install_malloc_and_free_hooks(void (*)(const volatile void *, size_t), void (*)(const volatile void *));

static _Thread_local volatile int heap_uses;
static void on_malloc(const volatile void *block, size_t size) { (void)block, (void)size, heap_uses++; }
static void on_free(const volatile void *block) { (void)block, heap_uses++; }

static void watch_heap(void) { CHECK(__sanitizer_install_malloc_and_free_hooks(on_malloc, on_free)); }
