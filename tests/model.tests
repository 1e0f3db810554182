// The spec's rules, written as plainly as they can be. Nothing here calls the package's code.

import ../headerfit { Format, Option, Plan, Problem, Request }

// A header's value, and its size and filler negated, so that a greater score is a better header.
pub type Score = (Int, Int, Int)

data Placed { option: Option, offset: Int, size: Int, value: Int, entry_count: Int }

// Returns each form in which an option may be sent at an offset.
fn forms(option: Option, offset: Int) -> List<Placed> {
  var form = Placed { option, offset, size: option.size, value: option.value, entry_count: 0 }
  entries = option.entries else return [form]
  var all: List<Placed> = [form]
  for value in entries.values {
    form.size += entries.size
    form.value += value
    form.entry_count += 1
    all.push(form)
  }

  all.filter(each => each.entry_count >= entries.minimum)
}

fn allowed_forms(option: Option, offset: Int, format: Format) -> List<Placed> {
  forms(option, offset).filter(form => form.size <= format.max_option_size)
}

fn is_aligned(option: Option, offset: Int, format: Format) -> Bool {
  (format.start + offset) % option.alignment.multiple == option.alignment.remainder
}

fn is_whole(size: Int, format: Format) -> Bool { (format.start + size) % format.word_size == 0 }

fn end_of(header: [Placed]) -> Int {
  if header.last() is some(last) { last.offset + last.size } else { 0 }
}

fn has_id(header: [Placed], id: Int) -> Bool { header.any(placed => placed.option.id == id) }

fn may_follow(header: [Placed], option: Option) -> Bool {
  not has_id(header, option.id)
    and option.depends_on.all(id => has_id(header, id))
    and not option.excludes.any(id => has_id(header, id))
    and not header.any(placed => placed.option.excludes.has(option.id))
}

fn is_complete(header: [Placed], size: Int, request: Request) -> Bool {
  end_of(header) <= size <= request.format.room
    and is_whole(size, request.format)
    and request.options.all(option => not option.is_required or has_id(header, option.id))
}

fn score(header: [Placed], size: Int) -> Score {
  filler = size - header.sum(placed => placed.size)
  (header.sum(placed => placed.value), -size, -filler)
}

// Returns a plan's score, or none if it breaks a rule or is wrong about its own value.
pub fn legal_score(request: Request, plan: Plan) -> Score? {
  var header = List<Placed>()
  for field in plan.fields {
    option = try request.options.first_where(option => option.id == field.id)
    if not may_follow(header, option) { return none }
    if field.offset < end_of(header) { return none }
    if not is_aligned(option, field.offset, request.format) { return none }
    allowed = allowed_forms(option, field.offset, request.format)
    placed = try allowed.first_where(form => form.entry_count == field.entry_count)
    if placed.size != field.size { return none }
    header.push(placed)
  }

  if not is_complete(header, plan.size, request) { return none }
  if plan.total_value != header.sum(placed => placed.value) { return none }
  score(header, plan.size)
}

// Tries every order of every subset with every count of entries, and returns none if no header is
// legal.
pub fn best_score(request: Request) -> Score? { best_from([], request) }

fn best_from(header: [Placed], request: Request) -> Score? {
  var scores =
    next_options(header, request).filter_map(placed => best_from(header + [placed], request))
  if finished_score(header, request) is some(finished) { scores.push(finished) }
  scores.max()
}

fn finished_score(header: [Placed], request: Request) -> Score? {
  var size = end_of(header)
  while not is_whole(size, request.format) { size += 1 }
  if is_complete(header, size, request) { score(header, size) } else { none }
}

fn next_options(header: [Placed], request: Request) -> List<Placed> {
  var all = List<Placed>()
  for option in request.options {
    if not may_follow(header, option) { continue }
    var offset = end_of(header)
    while not is_aligned(option, offset, request.format) { offset += 1 }
    allowed = allowed_forms(option, offset, request.format)
    all.append(allowed.filter(form => offset + form.size <= request.format.room))
  }

  all
}

// Gives the same answer for more options. Two headers with the same options and the same end can be
// continued in the same ways, so it keeps only the better one.
pub fn best_score_by_subsets(request: Request) -> Score? {
  var scores = List<Score>(), headers: List<List<Placed>> = [[]]
  while not headers.is_empty() {
    var longer = Map<(List<Int>, Int), List<Placed>>()
    for header in headers {
      if finished_score(header, request) is some(finished) { scores.push(finished) }
      for placed in next_options(header, request) {
        next = header + [placed]
        end = end_of(next)
        edit kept = longer.get_or_insert((next.map(each => each.option.id).sorted(), end), next)
        if score(next, end) > score(kept, end) { kept = next }
      }
    }

    headers = longer.values()
  }

  scores.max()
}

// Gives the same answer without assuming that options go as early as they can, or that padding is
// as short as it can be. At each offset it tries a byte of filler, and each option that may start
// there. A subset is numbered by its bits, and has the best value and payload for each offset.
pub fn best_score_by_bytes(request: Request) -> Score? {
  (options, format) = (request.options, request.format)
  all_forms = options.map(option => allowed_forms(option, 0, format))
  var scores = List<Score>(), rows = List.filled(1 << options.size, List<(Int, Int)?>())
  improve(edit rows[0], 0, (0, 0), format)
  for subset in 0..rows.size {
    if rows[subset].is_empty() { continue }

    var members = List<Placed>()
    for index, option in options {
      if (subset >> index) & 1 == 1 {
        members.push(Placed { option, offset: 0, size: 0, value: 0, entry_count: 0 })
      }
    }

    has_required = options.all(option => not option.is_required or has_id(members, option.id))
    may_add = options.map(option => may_follow(members, option))
    for offset in 0..=format.room {
      (value, payload) = rows[subset][offset] else continue
      if has_required and is_whole(offset, format) {
        scores.push((value, -offset, payload - offset))
      }

      improve(edit rows[subset], offset + 1, (value, payload), format)
      for index, option in options {
        if not may_add[index] or not is_aligned(option, offset, format) { continue }
        for form in all_forms[index] {
          worth = (value + form.value, payload + form.size)
          improve(edit rows[subset | (1 << index)], offset + form.size, worth, format)
        }
      }
    }
  }

  scores.max()
}

fn improve(edit row: List<(Int, Int)?>, offset: Int, worth: (Int, Int), format: Format) {
  if offset > format.room { return }
  row.grow_to(format.room + 1, none)
  row[offset] = max(row[offset] else worth, worth)
}

fn find(request: Request, id: Int) -> Option? {
  request.options.first_where(option => option.id == id)
}

// Returns these ids, with all that their options depend on, directly or through others.
pub fn with_dependencies(request: Request, ids: [Int]) -> Set<Int> {
  var all = Set.of(ids), size_before = 0
  while all.size > size_before {
    size_before = all.size
    for option in request.options {
      if all.has(option.id) { all.extend(option.depends_on) }
    }
  }

  all
}

// Returns every problem that a request has, other than a lack of room or of states.
pub fn problems_of(request: Request) -> List<Problem> {
  options = request.options
  needed = with_dependencies(request, options.filter(each => each.is_required).map(each => each.id))
  var problems = List<Problem>()
  if options.size > 64 { problems.push(:too_many_options(options.size)) }
  for option in options {
    id = option.id
    if options.count(other => other.id == id) > 1 { problems.push(:duplicate_id(id)) }
    if with_dependencies(request, option.depends_on).has(id) {
      problems.push(:dependency_cycle(id))
    }

    if not needed.has(id) { continue }

    if forms(option, 0).is_empty() { problems.push(:too_few_entries(id)) }
    for other in option.depends_on {
      if find(request, other) is none { problems.push(:missing_dependency(id, other)) }
    }

    for other in option.excludes {
      if other != id and needed.has(other) and find(request, other) is not none {
        problems.push(:conflict(id, other))
      }
    }
  }

  problems
}
