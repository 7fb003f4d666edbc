// The travel manager's decisions, which settle what the bill alone can't.
import csv
import time { Date }
import unicode
import ./bill { Kind, Line }
import ./entry { Destination, Part }
import ./input { invalid }
import ./rooming { Player }

pub data Decisions { namings: List<Naming> = [], rulings: List<Ruling> = [] }

// What a row covers. A part that's none fits anything.
pub data Scope { from: Date?, to: Date?, room: Text?, kind: Kind?, guest_key: Text? }

// On the bill lines in its scope, the scope's guest means this player.
pub data Naming { line: Int, scope: Scope, player: Player }

// It moves that part of each charge in its scope.
pub data Ruling { line: Int, scope: Scope, part: Part, to: Destination, note: Text }

type Action = name | pay | dispute | accept

data Row {
  decision: Text,
  from: Date?,
  to: Date?,
  room: Text,
  charge: Text,
  guest: Text,
  player: Text,
  note: Text,
}

Row is csv.Csv

// Takes the players on the list.
pub fn parse(text: Str, players: [Player]) -> Decisions {
  by_key = Map.of(players, player => (key_of(player), copy player))
  var decisions = Decisions {}
  for (line, row) in input.read_rows<Row>(text) {
    actions = Action.all.map(action => action.name).join(", ")
    action = Action.from_name(input.normalize(row.decision))
      else fail invalid(line, "\"{row.decision}\" isn't a decision. Use one of: {actions}")
    scope = parse_scope(line, row)
    player = parse_player(line, row.player, by_key)
    payer: Destination = if player is some(one) { :player(one) } else { :orchestra }
    match action {
      :name => decisions.namings.push(naming(line, scope, player))
      :pay => decisions.rulings.push(ruling(line, scope, :due, payer, row.note))
      :dispute => {
        if player is not none { fail invalid(line, "\"dispute\" can't have a player") }
        decisions.rulings.push(ruling(line, scope, :due, :disputed, row.note))
      }
      :accept => decisions.rulings.push(ruling(line, scope, :disputed, payer, row.note))
    }
  }

  decisions
}

fn parse_scope(line: Int, row: Row) -> Scope {
  if row.from is some(first) and row.to is some(last) and last < first {
    fail invalid(line, "\"to\" can't be before \"from\"")
  }

  Scope {
    from: row.from,
    to: row.to,
    room: unless_blank(row.room).map(room => input.normalize_room(room)),
    kind: if unless_blank(row.charge) is some(cell) { bill.parse_kind(line, cell) } else { none },
    guest_key: unless_blank(row.guest).map(guest => key_of(guest)),
  }
}

fn parse_player(line: Int, cell: Str, by_key: Map<Text, Player>) -> Player? {
  name = try unless_blank(cell)
  player = by_key.get(key_of(name)) else fail invalid(line, "\"{name}\" isn't on the rooming list")
  player
}

fn unless_blank(cell: Str) -> Str? {
  if unicode.trim(cell).is_empty() { none } else { cell }
}

fn naming(line: Int, scope: Scope, player: Player?) -> Naming {
  (some(_), some(meant)) =
    (scope.guest_key, player) else fail invalid(line, "\"name\" needs a guest and a player")
  Naming { line, scope, player: meant }
}

fn ruling(line: Int, scope: Scope, part: Part, to: Destination, note: Str) -> Ruling {
  if scope.kind is none or scope.kind == :free {
    fail invalid(line, "this decision needs a charge of room, unused, extra or group")
  }

  if unless_blank(note) is none { fail invalid(line, "this decision needs a note") }
  Ruling { line, scope, part, to, note }
}

// The form in which a row's names are compared with the bill's and the list's.
pub fn key_of(name: Str) -> Text { unicode.name_key(unicode.words(name).list().join(" ")) }

pub fn Scope.covers(self, kind: Kind, night: Date, room: Str, guest_keys: [Text]) -> Bool {
  (@from else night) <= night <= (@to else night)
    and (@kind else kind) == kind
    and (@room is not some(own) or own == room)
    and (@guest_key is not some(key) or guest_keys.has(key))
}

// The rows that say who a guest on a bill line is. `check_names` refuses more than one.
pub fn Decisions.namings_of(self, guest: Str, kind: Kind, night: Date, room: Str) -> List<Naming> {
  if @namings.is_empty() { return [] }
  keys = [key_of(guest)]
  @namings.filter(naming => naming.scope.covers(kind, night, room, keys))
}

// Fails if two rows decide the same name on one of the bill's lines, or if a row decides none.
pub fn Decisions.check_names(self, lines: [Line]) {
  var used = Set<Int>()
  for line in lines {
    for guest in line.guests {
      found = @namings_of(guest, line.kind, line.night, line.room)
      if found is [first, second, ..] {
        fail invalid(
          second.line,
          "line {first.line} already decides \"{guest}\" on line {line.number} of the bill",
        )
      }

      for naming in found { used.add(naming.line) }
    }
  }

  if @namings.first_where(naming => not used.has(naming.line)) is some(idle) {
    fail invalid(idle.line, "no line of the bill that this row covers has that guest")
  }
}
