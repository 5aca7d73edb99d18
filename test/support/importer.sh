# Makes a project that imports the package, and programs for it. Source it from the package's folder.
set -euo pipefail

package=$PWD
project=$(mktemp -d)
trap 'rm -rf "$project"' EXIT
cd "$project"
stet new . tool empty > log 2>&1
stet add "$package" school/pairslots > log 2>&1 || { cat log; exit 1; }

# Releases the program on standard input, which has to print what its plain build does.
ship() {
  cat > src/main.stet
  if ! { stet release && stet build -o tmp/main; } > log 2>&1; then
    echo "$1 doesn't release:"
    cat log
    exit 1
  fi

  out/main > released
  tmp/main | diff - released || { echo "$1 answers otherwise once it's released"; exit 1; }
}

printed() { diff <(printf '%s\n' "$@") released; }

# What a release has to prove depends on the calls that it reaches, and on the types of the keys.
declarations='
data Teacher { name: Text, number: Int }
type Class = form(Int, Text) | choir
type Group = one(Int) | all(List<Group>)
type Year = u8 where it >= 7
'

# Each is a type and a value of it.
keys=(
  'Int = -7'
  'Text = "Ann"'
  'Teacher = Teacher { name: "Ann", number: 1 }'
  'Class = :form(7, "A")'
  'Group = :all([:one(1), :all([])])'
  'Year = 7'
  '(Bool, List<Char?>) = (true, [none])'
)

# Each gives a number, and `id` is that of a pair in slot 0.
calls=(
  'table.add(left, right).slot'
  'table.get(table.add_at(left, right, 7))?.slot else -1'
  'Int(table.right_of(left, 0) == right)'
  'Int(table.left_of(right, 0) == left)'
  'Int(table.id_by_left(left, 0) is none)'
  'Int(table.id_by_right(right, 0) is none)'
  'table.size()'
  'table.ids().size'
  'table.ids_in(0).size'
  'table.trade_slots(0, 2).size'
  'table.empty_slot(1).size'
  'table.close_slots([0]).size'
  'table.mark_left_away(left, [1]).size'
  'table.mark_right_away(right, [2]).size'
  'table.closed_slots().sum()'
  'table.left_marks(left).sum()'
  'table.right_marks(right).sum()'
  'done(table.reopen_slots([0]))'
  'done(table.lift_left_marks(left, [1]))'
  'done(table.lift_right_marks(right, [2]))'
  'done(table.pin(id))'
  'done(table.unpin(id))'
  'table.remove(id)?.slot else -1'
)

for name in $(sed -n 's/^pub fn PairSlots\.\([a-z_]*\)(\(edit \)\?self.*/\1/p' "$package"/*.stet); do
  [[ ${calls[*]} == *"table.$name("* ]] || { echo "No program here calls $name"; exit 1; }
done

# Takes the left key, the right key, and then the calls.
program() {
  echo "import school/pairslots { PairSlots }"
  echo "$declarations"
  echo "fn done(_nothing: ()) -> Int { 0 }"
  echo "fn main() {"
  echo "  left: $1"
  echo "  right: $2"
  echo "  var table = PairSlots<${1%% =*}, ${2%% =*}>.new(8)"
  echo "  id = table.add_at(left, right, 0)"
  printf '  Console.print("{%s}")\n' id "${@:3}"
  echo "}"
}

# Releases a program that makes every call, with this left key and this right key.
ship_all_calls() {
  program "$1" "$2" "${calls[@]}" | ship "A program with keys $1 and $2"
  printed "#0" 1 7 1 1 0 0 3 3 1 1 1 1 1 1 0 1 2 0 0 0 0 0 4
}
