// Checks a request, and turns its options into the form that the search works on.

part proofs/candidates

import ./option_set { OptionSet, only }
import ./problem { Problem, max_options }
import ./request { Alignment, Id, Option, PositiveLength, Request, has_unique_ids, max_length }
import ./rules { Chain, depends, has_problem, is_needed, is_offered, lacks_entries }

pub data Candidate {
  // These describe the option's smallest form.
  size: Size,
  value: Int,
  entry_count: Size,

  // These describe the entries that it may carry beyond those.
  entry_size: PositiveLength,
  extra_values: [u32],

  alignment: Alignment,

  // The options that have to be placed before it.
  needs: OptionSet = OptionSet {},

  // The options that can't be sent without it, including itself.
  dependents: OptionSet,

  // The options that can't share a header with it.
  rivals: OptionSet = OptionSet {},
}

// The list and the sets use the options' positions in the request. An option is only available if
// all that it needs are too, and it has no rival that's required.
pub data Candidates {
  list: List<Candidate>,
  available: OptionSet = OptionSet {},
  required: OptionSet = OptionSet {},

  // The format's limit on one option. The search treats a candidate that's over it, or oversized,
  // as it does one that's larger than the room.
  size_limit: Size,
}

pub fn prepare(request: Request) -> Candidates fails Problem {
  claim if succeeds { result.is_well_formed() and result.describe(request) }
  claim if succeeds {
    every problem: Problem { not has_problem(request.options, problem) }
  }

  claim if fails problem { has_problem(request.options, problem) }

  // This is where the caller's lists are read, and they can have any length.
  claim never panics

  options = request.options
  if options.size > max_options { fail :too_many_options(options.size) }
  check_ids(options)

  size_limit = request.format.max_option_size
  list = List.filled_by(options.size, i => candidate(options[i], i, size_limit))
  var candidates = Candidates { list, size_limit }
  needed = candidates.link_needs(options)
  candidates.inherit_needs(needed, proof_only(options))
  candidates.link_dependents(options)
  candidates.find_available(options)
  candidates.link_rivals(options)
  candidates.rule_out_rivals_of_required()
  proof has_no_problem(candidates, request)
  candidates
}

// Returns the bytes that the smallest forms of the required options in a set take.
pub fn Candidates.reserved(self, open: OptionSet) -> Size {
  claim result == @owed(open, :bytes)

  var size: Size = 0
  for index in open.intersection(@required).members() {
    invariant _rest.left.is_within(@required)
    invariant size + @owed(_rest.left, :bytes) == @owed(open, :bytes)

    size += @list[index].size
  }

  size
}

pub fn Candidates.requires_oversized(self) -> Bool {
  proved require @is_well_formed()
  claim result == any i in 0..@list.size { @required.holds(i) and @list[i].size > @size_limit }

  for index in @required.members() {
    if @list[index].size > @size_limit { return true }
  }

  false
}

pub fn check_ids(options: [Option]) fails Problem {
  claim succeeds == has_unique_ids(options)
  claim if fails problem { has_problem(options, problem) }

  for index, option in options {
    if position(options[..index], option.id) is not none { fail :duplicate_id(option.id) }
  }
}

fn position(options: [Option], id: Id) -> Int? { options.find_where(option => option.id == id) }

fn candidate(option: Option, index: Int, size_limit: Size) -> Candidate {
  claim result.has_shape_of(option, size_limit)
  claim every i in 0..max_options {
    not result.needs.holds(i)
      and not result.rivals.holds(i)
      and result.dependents.holds(i) == (i == index)
  }

  // An option with too few entries is ruled out later, by find_available. One with max_length of
  // them is already too large for any room, and adding up more could overflow.
  entry_count = min(min(option.fewest_entries(), option.entries_offered()), max_length)
  most = max(min(option.entries_within(size_limit), option.entries_offered()), entry_count)
  Candidate {
    size: option.size_with(entry_count),
    value: option.value_with(entry_count),
    entry_count,
    entry_size: option.entries?.size else 1,
    extra_values: if option.entries is some(entries) {
      entries.values[entry_count..most]
    } else {
      []
    },
    alignment: option.alignment,
    dependents: only(index),
  }
}

// Fills in `needs` with the direct dependencies, and returns all the options that those name.
fn Candidates.link_needs(edit self, options: [Option]) -> OptionSet {
  proved require @list.size == options.size <= max_options, has_unique_ids(options)
  proved require every i in 0..@list.size { is_empty(@list[i].needs) }
  claim differ_only_in_needs(@list, old @list), have_needs_of(@list, options)
  claim every i in 0..@list.size { @list[i].needs.is_within(result) }
  claim every i in @list.size..max_options { not result.holds(i) }

  var needed = OptionSet {}
  for index, option in options {
    for done, id in option.depends_on {
      invariant every i in 0..@list.size { @list[i].needs.is_within(needed) }
      invariant every i in 0..@list.size {
        every j in 0..@list.size {
          @list[i].needs.holds(j)
            == if i == index {
              option.depends_on[..done].has(options[j].id)
            } else {
              i < index and options[i].depends_on.has(options[j].id)
            }
        }
      }

      other = position(options, id) else continue
      @list[index].needs.add(other)
      needed.add(other)
    }
  }

  proof direct_dependencies(options)
  needed
}

// Adds what's needed through any number of links. This is Warshall's algorithm, on only the options
// that can be in the middle of a chain.
fn Candidates.inherit_needs(edit self, needed: OptionSet, options: ProofOnly<List<Option>>) {
  proved require @list.size <= max_options, have_needs_of(@list, options)
  proved require every i in 0..@list.size { @list[i].needs.is_within(needed) }
  proved require every i in @list.size..max_options { not needed.holds(i) }
  claim differ_only_in_needs(@list, old @list), have_needs_of(@list, options)
  claim every i in 0..@list.size { is_closed(@list, @list[i].needs) }

  for middle in needed.members() {
    invariant every i in 0..@list.size { @list[i].needs.is_within(needed) }
    invariant every i in 0..@list.size {
      every j in 0..@list.size {
        if @list[i].needs.holds(j) and not _rest.left.holds(j) {
          @list[j].needs.is_within(@list[i].needs)
        }
      }
    }

    spec before = @list
    inherited = @list[middle].needs
    for done, edit each in @list {
      invariant every i in 0..@list.size {
        every j in 0..max_options {
          @list[i].needs.holds(j)
            == (before[i].needs.holds(j)
              or i < done and before[i].needs.holds(middle) and inherited.holds(j))
        }
      }

      if each.needs.has(middle) { each.needs.add_all(inherited) }
    }

    prove every i in 0..@list.size {
      every j in 0..@list.size {
        if @list[i].needs.holds(j) { depends(options, options[i].id, options[j].id) }
      }
    } by {
      dependencies_join(options, options[i].id, options[middle].id, options[j].id)
    }
  }
}

// Fills in `dependents`, and finds what's required.
fn Candidates.link_dependents(edit self, options: [Option]) fails Problem {
  proved require @list.size <= max_options, have_needs_of(@list, options), is_empty(@required)
  proved require every i in 0..@list.size { is_closed(@list, @list[i].needs) }
  proved require has_dependents_among(@list, 0)
  claim differ_only_in_dependents(@list, old @list)
  claim if succeeds { has_closed_needs(@list) and has_matching_dependents(@list) }
  claim if succeeds {
    is_closed(@list, @required) and are_required_in(@required, options)
  }

  claim if fails problem { has_problem(options, problem) }

  for index, option in options {
    invariant differ_only_in_dependents(@list, old @list), has_dependents_among(@list, index)
    invariant is_closed(old @list, @required)
    invariant every i in 0..index {
      if options[i].is_required { @required.holds(i) }
    }

    invariant every i in 0..options.size {
      if @required.holds(i) { is_needed(options, options[i].id) }
    }

    needs = @list[index].needs
    if needs.has(index) { fail :dependency_cycle(option.id) }

    spec before = @list
    for other in needs.members() {
      invariant differ_only_in_dependents(@list, old @list), _rest.left.is_within(needs)
      invariant every i in 0..@list.size {
        every j in 0..max_options {
          @list[i].dependents.holds(j)
            == (before[i].dependents.holds(j)
              or j == index and needs.holds(i) and not _rest.left.holds(i))
        }
      }

      @list[other].dependents.add(index)
    }

    if option.is_required { @required.add_all(needs.union(only(index))) }
  }
}

fn Candidates.find_available(edit self, options: [Option]) fails Problem {
  proved require @list.size == options.size <= max_options, is_empty(@available)
  proved require has_closed_needs(@list), has_matching_dependents(@list)
  proved require is_closed(@list, @required), are_required_in(@required, options)
  claim if succeeds { @has_available(options, options.size) }
  claim if fails problem { has_problem(options, problem) }

  for index in 0..options.size {
    invariant every i in 0..max_options { @available.holds(i) == (i < index) }

    @available.add(index)
  }

  for index, option in options {
    invariant @has_available(options, index)

    if option.depends_on.first_where(id => position(options, id) is none) is some(missing) {
      if @required.has(index) { fail :missing_dependency(option.id, missing) }
      @available.remove_all(@list[index].dependents)
    }

    if option.entries_offered() < option.fewest_entries() {
      if @required.has(index) { fail :too_few_entries(option.id) }
      @available.remove_all(@list[index].dependents)
    }
  }
}

// Fills in `rivals`.
fn Candidates.link_rivals(edit self, options: [Option]) fails Problem {
  proved require @list.size == options.size <= max_options, has_unique_ids(options)
  proved require has_closed_needs(@list), has_matching_dependents(@list)
  proved require are_required_in(@required, options)
  proved require every i in 0..@list.size { is_empty(@list[i].rivals) }
  claim differ_only_in_rivals(@list, old @list)
  claim if succeeds { have_rivals_of(@list, options) and has_closed_rivals(@list) }
  claim if succeeds {
    every i in 0..@list.size {
      every j in 0..@list.size {
        if clash(options, i, j) { not (@required.holds(i) and @required.holds(j)) }
      }
    }
  }

  claim if fails problem { has_problem(options, problem) }

  for index, option in options {
    invariant differ_only_in_rivals(@list, old @list)
    invariant has_only_true_rivals(@list, options), has_closed_rivals(@list)
    invariant every i in 0..index {
      every j in 0..@list.size {
        if options[i].excludes.has(options[j].id) { @keeps_apart(i, j) }
      }
    }

    for done, id in option.excludes {
      invariant differ_only_in_rivals(@list, old @list)
      invariant has_only_true_rivals(@list, options), has_closed_rivals(@list)
      invariant every i in 0..index {
        every j in 0..@list.size {
          if options[i].excludes.has(options[j].id) { @keeps_apart(i, j) }
        }
      }

      invariant every j in 0..@list.size {
        if option.excludes[..done].has(options[j].id) { @keeps_apart(index, j) }
      }

      other = position(options, id) else continue
      if other == index { continue }
      if @required.has(index) and @required.has(other) { fail :conflict(option.id, id) }
      prove clash(options, index, other) and clash(options, other, index)
      @list[index].rivals.add_all(@list[other].dependents)
      @list[other].rivals.add_all(@list[index].dependents)
    }
  }
}

fn Candidates.rule_out_rivals_of_required(edit self) {
  proved require is_closed(@list, @required)
  claim every i in 0..max_options {
    @available.holds(i) == ((old @available).holds(i) and not @is_rival_of_required(i))
  }

  for index in @required.members() {
    invariant _rest.left.is_within(@required)
    invariant every i in 0..max_options {
      @available.holds(i)
        == ((old @available).holds(i) and not any j in 0..@list.size {
          @required.holds(j) and not _rest.left.holds(j) and @list[j].rivals.holds(i)
        })
    }

    @available.remove_all(@list[index].rivals)
  }
}
