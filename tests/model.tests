// The spec's rules, written as plainly as they can be. Nothing here calls the package's code.

import ../headerfit { Format, Option, Plan, Request }

// A header's value, and its size and filler negated, so that a greater score is a better header.
pub type Score = (Int, Int, Int)

data Placed { option: Option, offset: Int, size: Int, value: Int }

fn is_aligned(option: Option, offset: Int, format: Format) -> Bool {
  (format.start + offset) % option.alignment.multiple == option.alignment.remainder
}

fn is_whole(size: Int, format: Format) -> Bool { (format.start + size) % format.word_size == 0 }

fn end_of(header: [Placed]) -> Int {
  if header.last() is some(last) { last.offset + last.size } else { 0 }
}

fn has_id(header: [Placed], id: Int) -> Bool { header.any(placed => placed.option.id == id) }

fn may_follow(header: [Placed], option: Option) -> Bool {
  not has_id(header, option.id)
    and option.depends_on.all(id => has_id(header, id))
    and not option.excludes.any(id => has_id(header, id))
    and not header.any(placed => placed.option.excludes.has(option.id))
}

fn is_complete(header: [Placed], size: Int, request: Request) -> Bool {
  end_of(header) <= size <= request.format.room
    and is_whole(size, request.format)
    and request.options.all(option => not option.is_required or has_id(header, option.id))
}

fn score(header: [Placed], size: Int) -> Score {
  filler = size - header.sum(placed => placed.size)
  (header.sum(placed => placed.value), -size, -filler)
}

// Returns a plan's score, or none if it breaks a rule or is wrong about its own value.
pub fn legal_score(request: Request, plan: Plan) -> Score? {
  var header = List<Placed>()
  for field in plan.fields {
    option = try request.options.first_where(option => option.id == field.id)
    if not may_follow(header, option) { return none }
    if field.offset < end_of(header) or field.size != option.size { return none }
    if not is_aligned(option, field.offset, request.format) { return none }
    header.push(Placed { option, offset: field.offset, size: field.size, value: option.value })
  }

  if not is_complete(header, plan.size, request) { return none }
  if plan.value != header.sum(placed => placed.value) { return none }
  score(header, plan.size)
}

// Tries every order of every subset, and returns none if no header is legal.
pub fn best_score(request: Request) -> Score? { best_from([], request) }

fn best_from(header: [Placed], request: Request) -> Score? {
  format = request.format
  var scores = List<Score>(), size = end_of(header)
  while not is_whole(size, format) { size += 1 }
  if size > format.room { return none }
  if is_complete(header, size, request) { scores.push(score(header, size)) }

  for option in request.options {
    if not may_follow(header, option) { continue }
    var offset = end_of(header)
    while not is_aligned(option, offset, format) { offset += 1 }
    placed = Placed { option, offset, size: option.size, value: option.value }
    if best_from(header + [placed], request) is some(best) { scores.push(best) }
  }

  scores.max()
}
