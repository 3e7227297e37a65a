#!/bin/sh
# No call may stop a caller's release. A caller proves the package again for just the calls that it
# makes, so the package's own proof doesn't show that. This releases a program for each call, type
# of matrix and kind of entry, with each sort of demand. It takes minutes, so the gate leaves it
# out. Run it from the package's folder. Its arguments, if any, are the kinds of entry to try.
set -e
package=$(pwd)
folder=$(mktemp -d)
trap 'rm -rf "$folder"' EXIT
stet new "$folder/app" tool empty
cd "$folder/app"
stet add "$package" local/sliced

# Prints a method's signature and claims, as they are in the package.
header_of() {
  awk -v start="pub fn $1(" '
    index($0, start) == 1 { is_inside = 1 }
    is_inside && has_ended && !/^  claim/ { exit }
    is_inside { print; if (/claim terminates/) has_ended = 1 }
  ' "$package/sliced.stet"
}

# Prints a function that makes the call, and repeats those of its claims that a caller can write.
borrower() {
  case $call in
    refresh)
      count=entry_count
      if [ $type = AssembledMatrix ]; then count=contribution_count; fi
      echo "fn refresh(edit m: $type<T>, values: [T]) {
  claim if succeeds { values.size == (old m).$count() }
  claim if fails WrongSize(wrong) { wrong.is_about(:values, m.$count(), values.size) }
  claim if fails { identical(m, old m) }
  claim never panics
  claim terminates" ;;
    change)
      echo "fn change(edit m: $type<T>, numbers: [Int], values: [T]) {
  claim if fails WrongSize(wrong) { wrong.is_about(:values, numbers.size, values.size) }
  claim m.keeps_layout_of(old m)
  claim if fails { identical(m, old m) }
  claim never panics
  claim terminates" ;;
    *)
      packed=m
      if [ $type = AssembledMatrix ]; then packed='m.matrix()'; fi
      header_of "Matrix.$call" |
        sed "s/^pub fn Matrix.$call(self/fn $call(m: $type<T>/; s/@/$packed./g" ;;
  esac

  echo "
  m.$call($arguments)
}"
}

# Prints a program with one sort of demand. T stands for the kind of entry.
program() {
  case $type in
    Matrix) new='from_csr(1, [0, 1], [0], values, options)' ;;
    AssembledMatrix) new='from_contributions(1, 1, [0], [0], values, options)' ;;
  esac

  # `setup` declares what the call edits, and `shown` is what the program then prints.
  self=m setup='' answer='' shown=product
  case $call in
    multiply) arguments='input' answer='product = ' ;;
    multiply_many) arguments='inputs' answer='product = ' ;;
    multiply_into | add_product_onto)
      arguments='input, edit output' setup='var output: List<T> = [0]' shown=output ;;
    multiply_many_into | add_products_onto)
      arguments='inputs, edit outputs' setup='var outputs: List<List<T>> = [[0]]' shown=outputs ;;
    refresh) arguments='values' self='edit m' shown='m.multiply([3])' ;;
    change) arguments='numbers, values' self='edit m' shown='m.multiply([3])' ;;
  esac

  given=$(echo "$arguments" | sed 's/inputs/[[3]]/; s/input/[3]/; s/numbers/[0]/; s/values/[2]/')
  names="$type, Options" new_claims='' use="m.$call($given)" extra=''
  case $demand in
    unrelated)
      extra='pub fn larger(a: Int, b: Int) -> Int {
  claim result >= a

  max(a, b)
}' ;;
    borrowed)
      extra=$(borrower) use="$call($self, $given)" names="$names, Overflow, WrongSize"
      new_claims='claim if succeeds { result.farthest_move() <= options.max_move }
  claim if succeeds { result.row_count() == 1 and result.column_count() == 1 }
  claim never panics except ["deep recursion"]
  claim terminates' ;;
    ending) echo 'must terminate' ;;
  esac

  cat <<STET
import local/sliced { $names }

fn new_matrix(values: [T], options: Options) -> $type<T> {
  $new_claims
  $type<T>.$new
}

$extra

fn main() {
  var m = new_matrix([2], Options {})
  $setup
  $answer$use
  Console.print("{$shown}")
}
STET
}

for_one='multiply multiply_into add_product_onto'
for_many='multiply_many multiply_many_into add_products_onto'
failures=0
for kind in ${*:-Int F64 F32}; do
  for type in Matrix AssembledMatrix; do
    for call in $for_one $for_many refresh change; do
      if [ $type.$call = Matrix.change ]; then continue; fi
      for demand in unrelated borrowed ending; do
        program | sed "s/\bT\b/$kind/g" > src/main.stet
        if stet release > released.txt 2>&1 && test "$(out/main | tr -d '[]')" = 6; then
          echo "passed: $type<$kind>.$call, $demand"
        else
          echo "FAILED: $type<$kind>.$call, $demand"
          tail -n 1 released.txt
          failures=$((failures + 1))
        fi
      done
    done
  done
done

test $failures = 0
