#!/bin/sh
# One seed has to give one outcome on any machine. This builds tests/outcomes.stet with each kind of
# vector code, and compares what it prints with tests/outcomes.txt, which users' experiments rely on.
# If they differ, undo the change to the code.

set -eu
work=$(mktemp -d)
trap 'rm -rf "$work"' EXIT

build() { stet build tests/outcomes.stet "$@" >"$work/log" 2>&1 || { cat "$work/log"; exit 1; }; }

compare() {
  machine=$1
  shift
  "$@" >"$work/printed" || { echo "the program exited with $? $machine"; exit 1; }
  diff tests/outcomes.txt "$work/printed" || { echo "the outcomes changed $machine"; exit 1; }
}

grep -qs avx512f /proc/cpuinfo || echo "this processor has no AVX-512, so that code wasn't compared"
build -o "$work/widest"
for threads in 1 3 16; do
  compare "with the widest vectors, on $threads threads" env STET_CORES=$threads "$work/widest"
done

build --no-avx512 -o "$work/narrower"
compare "without AVX-512" "$work/narrower"

build --dev -o "$work/plain"
compare "without vectors" "$work/plain"

if command -v node >/dev/null; then
  build --target wasm32-wasip1 -o "$work/outcomes.wasm"

  # Without the second flag, node 22 often segfaults when a module grows its memory and then prints.
  # Its fd_write starts a garbage collection inside a fast API call, where V8 can't walk the stack.
  compare "as WebAssembly" node --no-warnings --no-turbo-fast-api-calls -e '
    const wasi = new (require("wasi").WASI)({ version: "preview1", returnOnExit: false })
    const code = new WebAssembly.Module(require("fs").readFileSync(process.argv[1]))
    wasi.start(new WebAssembly.Instance(code, wasi.getImportObject()))' "$work/outcomes.wasm"
else
  echo "there's no node, so WebAssembly wasn't compared"
fi
