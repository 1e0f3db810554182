// Checks a request, and turns its options into the form that the search works on.

import ./option_set { Index, OptionSet, only }
import ./problem { Problem, max_options }
import ./request { Alignment, Id, Option, PositiveLength, Request, has_unique_ids }

pub data Candidate {
  // These describe the option's smallest form.
  size: Size,
  value: Int,
  entry_count: Size,

  // These describe the entries that it may carry beyond those.
  entry_size: PositiveLength,
  extra_values: [u32],

  alignment: Alignment,

  // The options that have to be placed before it.
  needs: OptionSet = OptionSet {},

  // The options that can't be sent without it, including itself.
  dependents: OptionSet,

  // The options that can't share a header with it.
  rivals: OptionSet = OptionSet {},
}

// The list and the sets use the options' positions in the request. An option is only available if
// all that it needs are too, and it has no rival that's required.
pub data Candidates {
  list: List<Candidate>,
  available: OptionSet = OptionSet {},
  required: OptionSet = OptionSet {},
}

pub fn prepare(request: Request) -> Candidates fails Problem {
  claim if succeeds { has_unique_ids(request.options) }

  options = request.options
  if options.size > max_options { fail :too_many_options(options.size) }
  check_ids(options)

  var candidates = Candidates { list: List.filled_by(options.size, i => candidate(options[i], i)) }
  candidates.link_dependencies(options)
  candidates.find_available(options)
  candidates.link_rivals(options)
  candidates
}

// Returns the bytes that the smallest forms of the required options in a set take.
pub fn Candidates.reserved(self, open: OptionSet) -> Size {
  var size: Size = 0
  for index in open.intersection(@required).members() { size += @list[index].size }
  size
}

fn check_ids(options: [Option]) fails Problem {
  claim succeeds == has_unique_ids(options)

  for index, option in options {
    if position(options[..index], option.id) is not none { fail :duplicate_id(option.id) }
  }
}

fn position(options: [Option], id: Id) -> Int? { options.find_where(option => option.id == id) }

fn candidate(option: Option, index: Int) -> Candidate {
  // An option with too few entries is ruled out later, by find_available.
  entry_count = min(option.fewest_entries(), option.entries_offered())
  Candidate {
    size: option.size_with(entry_count),
    value: option.value_with(entry_count),
    entry_count,
    entry_size: option.entries?.size else 1,
    extra_values: if option.entries is some(entries) { entries.values[entry_count..] } else { [] },
    alignment: option.alignment,
    dependents: only(index),
  }
}

// Fills in `needs` and `dependents`, through any number of links, and finds what's required.
fn Candidates.link_dependencies(edit self, options: [Option]) fails Problem {
  var needed = OptionSet {}
  for index, option in options {
    for id in option.depends_on {
      other = position(options, id) else continue
      @list[index].needs.add(other)
      needed.add(other)
    }
  }

  // This is Warshall's algorithm, on only the options that can be in the middle of a chain.
  for middle in needed.members() {
    inherited = @list[middle].needs
    for edit each in @list {
      if each.needs.has(middle) { each.needs.add_all(inherited) }
    }
  }

  for index, option in options {
    needs = @list[index].needs
    if needs.has(index) { fail :dependency_cycle(option.id) }
    for other in needs.members() { @list[other].dependents.add(index) }
    if option.is_required { @required.add_all(needs.union(only(index))) }
  }
}

fn Candidates.find_available(edit self, options: [Option]) fails Problem {
  for index in 0..options.size { @available.add(index) }
  for index, option in options {
    if option.depends_on.first_where(id => position(options, id) is none) is some(missing) {
      if @required.has(index) { fail :missing_dependency(option.id, missing) }
      @available.remove_all(@list[index].dependents)
    }

    if option.entries_offered() < option.fewest_entries() {
      if @required.has(index) { fail :too_few_entries(option.id) }
      @available.remove_all(@list[index].dependents)
    }
  }
}

// Fills in `rivals`, and rules out the rivals of required options.
fn Candidates.link_rivals(edit self, options: [Option]) fails Problem {
  for index, option in options {
    for id in option.excludes {
      other = position(options, id) else continue
      if other == index { continue }
      if @required.has(index) and @required.has(other) { fail :conflict(option.id, id) }
      @list[index].rivals.add_all(@list[other].dependents)
      @list[other].rivals.add_all(@list[index].dependents)
    }
  }

  for index in @required.members() { @available.remove_all(@list[index].rivals) }
}
