// Who is in each room. The operator lists that in a file, which is read at startup.

const max_members = 16

// The name of a person or a room.
pub type Name = Text where is_name(it)

fn is_name(text: Str) -> Bool {
  1 <= text.size <= 32 and text.bytes.all(c => c is 'a'..='z' | '0'..='9' | '-')
}

// Returns them in order, once each.
pub fn sorted_names(names: [Name]) -> List<Name> { Set.of(names).keys().sorted() }

// Each room's members are sorted.
pub type Rooms { members: Map<Name, List<Name>> }
  claim every _, members in @members { members.all_distinct(member => member) }

// Whether the room exists, and has exactly these members.
pub spec fn Rooms.has_members(self, room: Name, members: [Name]) -> Bool {
  claim if result { members.all_distinct(member => member) }

  @members.get(room) is some(listed) and listed == members
}

// Returns none if there's no such room, and also if `person` isn't in it, so that nobody can find
// out which other rooms there are.
pub fn Rooms.members_for(self, person: Name, room: Name) -> List<Name>? {
  claim (result is not none) == (@members.get(room) is some(members) and members.has(person))
  claim if result is some(members) { @members.get(room) == some(members) }

  members = try @members.get(room)
  if members.has(person) { members } else { none }
}

// Returns each room that the person is in, with its members.
pub fn Rooms.joined_by(self, person: Name) -> List<(Name, List<Name>)> {
  @members.filter_map((room, members) => if members.has(person) { (room, members) } else { none })
}

pub table Problem | explanation: Literal {
  no_colon        | "a line has to be a room's name, a colon and its members"
  bad_name        | "a name has to be 1 to 32 lower-case letters, digits or hyphens"
  repeated_room   | "that room is already listed"
  repeated_member | "a member is listed twice"
  wrong_size      | "a room has to have 1 to 16 members"
  unknown_member  | "a member has no token"
}

pub data BadLine { number: Int, problem: Problem }

// Reads lines such as "joint: ann al bob bea". `people` are those who can sign in.
pub fn parse(text: Str, people: [Text]) -> Rooms {
  var rooms = Rooms { members: Map() }
  for index, line in text.lines() {
    (content, _comment) = line.cut('#')
    if content.is_blank() { continue }
    rooms.add(content, people) catch problem { fail BadLine { number: index + 1, problem } }
  }

  rooms
}

fn Rooms.add(edit self, line: Str, people: [Text]) {
  (title, rest) = line.cut(':')
  names = rest else fail Problem.no_colon
  room = parse_name(title.trim())
  members = names.words().list().map(word => parse_name(word)).sorted()
  if @members.has(room) { fail Problem.repeated_room }
  if not 1 <= members.size <= max_members { fail Problem.wrong_size }
  if Set.of(members).size < members.size { fail Problem.repeated_member }
  if not members.all(member => people.has(member)) { fail Problem.unknown_member }
  @members[room] = members
}

fn parse_name(word: Str) -> Name { Name.of(word) else fail Problem.bad_name }
