#!/bin/sh
# Reads large tables in a built program, and lays them over one another. Each job must take less
# than ten seconds.
set -eu

mkdir -p tmp
folder=$(mktemp -d tmp/large_tables_XXXXXX)
trap 'rm -rf "$folder"' EXIT

cat > "$folder/main.stet" <<'END'
import totalmap { Below, Builder, Finite, KeyList, Listed, TotalMap, position_of }

type Grid = (Below<1000>, Below<1000>)
type NotANumber {}

fn whole_number(text: Str) -> Int { text.to_int() else fail NotANumber {} }

type Codes {}

Codes is KeyList {
  Item = Text
  items = List.filled_by(20_000, number => "#{number}")
}

data Serial { number: Below<200_000> }

Serial is Finite {
  key_count = 200_000
  fn position(self) -> Size { @number.position() }
  fn key_at(position: Size) -> Serial { Serial { number: Below<200_000>(position) } }
  fn label(self) -> Text { "no. {@number}" }
}

fn report(name: Str, start: MonotonicTime) {
  elapsed = Clock.monotonic() - start
  Console.print("{name}: {elapsed}")
  if elapsed > 10s { panic("that took too long") }
}

fn round_trip<K: Finite>(name: Str) {
  map = TotalMap<K, Int>.filled_by(key => 500_000 - position_of(key))
  text = map.to_table(number => "{number}")
  if text.count("\n") != K.key_count { panic("each key should have a line") }

  start = Clock.monotonic()
  var builder = Builder<K, Int>.new()
  builder.read_table(text, name, whole_number)
  read_back = builder.finish() catch _ { panic("the builder should finish") }
  if read_back != map { panic("the map should read back") }
  report(name, start)
}

// A short text takes no time for the keys that it doesn't name.
fn short_texts() {
  start = Clock.monotonic()
  var builder = Builder<Grid, Int>.new()
  for _ in 0..200_000 { builder.read_table("(998..999, 999) = 1", "short", whole_number) }
  if builder.missing().count() != 999_998 { panic("two keys should have values") }
  report("short texts", start)
}

// Nor does a text that's refused take any for the keys that it does name.
fn bad_lines() {
  start = Clock.monotonic()
  var builder = Builder<Grid, Int>.new(), lines = 0
  builder.read_table("* = 1\n* = x\n".repeat(500_000), "bad", whole_number) catch failure {
    lines = "{failure}".lines().size
  }

  if lines != 500_001 { panic("each bad line should be listed") }
  report("bad lines", start)
}

// A line that looks like a comment isn't compared with each key that does.
fn comments() {
  start = Clock.monotonic()
  var builder = Builder<Listed<Codes>, Int>.new(), lines = 0
  builder.read_table("#20000 = 1\n#19999 = 1\n".repeat(500_000), "#", whole_number) catch failure {
    lines = failure.lines.size
  }

  if lines != 500_000 { panic("just the lines about a key should be bad") }
  report("comments", start)
}

fn grid_from(text: Str, name: Str) -> Builder<Grid, Int> {
  var builder = Builder<Grid, Int>.new()
  builder.read_table(text, name, whole_number)
  builder
}

fn layers() {
  start = Clock.monotonic()
  builder = grid_from("(0..499, *) = 2", "upper").laid_over(grid_from("* = 1", "lower"))
  map = builder.finish() catch _ { panic("the builder should finish") }
  if map.values().sum() != 1_500_000 { panic("the upper half should have the upper value") }
  report("layers", start)
}

fn layers_with_conflicts() {
  start = Clock.monotonic()
  builder = grid_from("* = 3\n* = 4", "upper").laid_over(grid_from("* = 1\n* = 2", "lower"))
  if builder.conflicts.size != 2_000_000 { panic("each layer's conflicts should be kept") }
  report("layers with conflicts", start)
}

fn main() {
  round_trip<Grid>("a million pairs")
  round_trip<(Listed<Codes>, Below<50>)>("a long list")
  round_trip<(Below<5>, Serial)>("a user's own domain")
  short_texts()
  bad_lines()
  comments()
  layers()
  layers_with_conflicts()
}
END

stet build "$folder/main.stet" -o "$folder/program"
"$folder/program"
