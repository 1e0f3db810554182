// What's known of the candidates after each stage of `prepare`.

part of candidates

// Whether the sets agree with each other, which is all that the search needs to know of them.
pub spec fn Candidates.is_well_formed(self) -> Bool {
  @list.size <= max_options
    and (every candidate in @list { candidate.is_in_range() })
    and has_closed_needs(@list)
    and has_matching_dependents(@list)
    and is_closed(@list, @required)
    and is_closed(@list, @available)
    and @required.is_within(@available)
    and has_closed_rivals(@list)
    and have_rivals_in_return(@list)
    and every i in 0..@list.size {
      every j in 0..@list.size {
        if @available.holds(i) and @required.holds(j) { not @list[i].rivals.holds(j) }
      }
    }
}

// Whether the candidates have all of the options' rules, and no others.
pub spec fn Candidates.describe(self, request: Request) -> Bool {
  options = request.options
  has_unique_ids(options)
    and @size_limit == request.format.max_option_size
    and have_shapes_of(@list, options, request.format.max_option_size)
    and have_needs_of(@list, options)
    and are_required_in(@required, options)
    and have_rivals_of(@list, options)
    and every i, option in options {
      if @available.holds(i) {
        not is_flawed(option, options)
      } else {
        needs_flawed(@list, i, options) or @is_rival_of_required(i)
      }
    }
}

// Bytes and value are added up in the same ways, so each sum is defined once for both.
pub type Measure = bytes | value

// The amount in a candidate's smallest form.
pub spec fn Candidate.least(self, measure: Measure) -> Int {
  if measure == :bytes { @size } else { @value }
}

// The same for a required option, and 0 for any other.
pub spec fn Candidates.share(self, index: Int, measure: Measure) -> Int {
  if @required.holds(index) and @list.get(index) is some(candidate) {
    candidate.least(measure)
  } else {
    0
  }
}

// The amount in the smallest forms of the required options in a set.
pub spec fn Candidates.owed(self, set: OptionSet, measure: Measure) -> Int {
  claim if measure == :bytes { result >= 0 }

  range_list(0, max_options).sum(i => if set.holds(i) { @share(i, measure) } else { 0 })
}

pub spec fn Candidate.is_in_range(self) -> Bool {
  @size >= 1 and @value >= 0 and @entry_count + @extra_values.size <= Size.largest()
}

pub spec fn Candidate.has_shape_of(self, option: Option, size_limit: Int) -> Bool {
  values = if option.entries is some(entries) { entries.values[..] } else { [] }
  size = option.size + @entry_count * (option.entries?.size else 0)
  most = @entry_count + @extra_values.size
  @entry_count == min(min(option.entries?.minimum else 0, values.size), max_length)
    and @size == size
    and @is_in_range()
    and @value == option.worth(@entry_count)
    and @entry_size == (option.entries?.size else 1)
    and most <= values.size
    and @extra_values == values[@entry_count..most]
    and (most == @entry_count or option.size + most * @entry_size <= size_limit)
    and (most == values.size or option.size + (most + 1) * @entry_size > size_limit)
    and @alignment == option.alignment
}

pub spec fn have_shapes_of(list: [Candidate], options: [Option], size_limit: Int) -> Bool {
  list.size == options.size
    and every i in 0..list.size { list[i].has_shape_of(options[i], size_limit) }
}

// Whether each candidate has all the needs of those that it needs, and doesn't need itself.
pub spec fn has_closed_needs(list: [Candidate]) -> Bool {
  every i in 0..list.size {
    not list[i].needs.holds(i) and is_closed(list, list[i].needs)
  }
}

// Whether a set has only candidates, and all that they need.
pub spec fn is_closed(list: [Candidate], set: OptionSet) -> Bool {
  every i in 0..max_options {
    if set.holds(i) { i < list.size and list[i].needs.is_within(set) }
  }
}

pub spec fn has_matching_dependents(list: [Candidate]) -> Bool {
  every i in 0..list.size {
    every j in 0..max_options {
      list[i].dependents.holds(j) == (j == i or j < list.size and list[j].needs.holds(i))
    }
  }
}

// Whether a set has each candidate that needs one of its members.
pub spec fn has_dependents(list: [Candidate], set: OptionSet) -> Bool {
  every i in 0..list.size {
    every j in 0..list.size {
      if list[i].needs.holds(j) and set.holds(j) { set.holds(i) }
    }
  }
}

pub spec fn has_closed_rivals(list: [Candidate]) -> Bool {
  every i in 0..list.size { has_dependents(list, list[i].rivals) }
}

// Whether a candidate can only be another's rival by having a rival or a need of its own.
spec fn have_rivals_in_return(list: [Candidate]) -> Bool {
  every i in 0..list.size {
    every j in 0..list.size {
      if list[i].rivals.holds(j) { not is_empty(list[j].rivals) or not is_empty(list[j].needs) }
    }
  }
}

pub spec fn have_needs_of(list: [Candidate], options: [Option]) -> Bool {
  list.size == options.size and every i in 0..list.size {
    every j in 0..list.size {
      (if options[i].depends_on.has(options[j].id) { list[i].needs.holds(j) })
        and if list[i].needs.holds(j) { depends(options, options[i].id, options[j].id) }
    }
  }
}

pub spec fn are_required_in(required: OptionSet, options: [Option]) -> Bool {
  every i, option in options {
    if required.holds(i) { is_needed(options, option.id) } else { not option.is_required }
  }
}

// Whether either of two options excludes the other.
pub spec fn clash(options: [Option], i: Int, j: Int) -> Bool {
  0 <= i < options.size
    and 0 <= j < options.size
    and i != j
    and (options[i].excludes.has(options[j].id) or options[j].excludes.has(options[i].id))
}

pub spec fn have_rivals_of(list: [Candidate], options: [Option]) -> Bool {
  has_only_true_rivals(list, options) and every i in 0..list.size {
    every j in 0..list.size {
      if clash(options, i, j) { list[i].rivals.holds(j) }
    }
  }
}

pub spec fn has_only_true_rivals(list: [Candidate], options: [Option]) -> Bool {
  every i in 0..list.size {
    every k in 0..list.size {
      if list[i].rivals.holds(k) {
        any j in 0..list.size { clash(options, i, j) and list[j].dependents.holds(k) }
      }
    }
  }
}

// Whether an option could never be sent, whatever else is.
pub spec fn is_flawed(option: Option, options: [Option]) -> Bool {
  lacks_entries(option) or any id in option.depends_on { not is_offered(options, id) }
}

pub spec fn needs_flawed(list: [Candidate], index: Int, options: [Option]) -> Bool {
  any j in 0..min(list.size, options.size) {
    list[j].dependents.holds(index) and is_flawed(options[j], options)
  }
}

// Whether two lists differ at most in their sets.
pub spec fn have_same_shapes(list: [Candidate], before: [Candidate]) -> Bool {
  list.size == before.size and every i in 0..list.size {
    list[i].size == before[i].size
      and list[i].value == before[i].value
      and list[i].entry_count == before[i].entry_count
      and list[i].entry_size == before[i].entry_size
      and list[i].extra_values == before[i].extra_values
      and list[i].alignment == before[i].alignment
  }
}

spec fn differ_only_in_needs(list: [Candidate], before: [Candidate]) -> Bool {
  have_same_shapes(list, before) and every i in 0..list.size {
    list[i].dependents == before[i].dependents and list[i].rivals == before[i].rivals
  }
}

spec fn differ_only_in_dependents(list: [Candidate], before: [Candidate]) -> Bool {
  have_same_shapes(list, before) and every i in 0..list.size {
    list[i].needs == before[i].needs and list[i].rivals == before[i].rivals
  }
}

spec fn differ_only_in_rivals(list: [Candidate], before: [Candidate]) -> Bool {
  have_same_shapes(list, before) and every i in 0..list.size {
    list[i].needs == before[i].needs and list[i].dependents == before[i].dependents
  }
}

pub spec fn is_empty(set: OptionSet) -> Bool {
  every i in 0..max_options { not set.holds(i) }
}

// Whether the first few candidates have been entered as dependents of what they need.
spec fn has_dependents_among(list: [Candidate], count: Int) -> Bool {
  every i in 0..list.size {
    every j in 0..max_options {
      list[i].dependents.holds(j)
        == (j == i or j < min(count, list.size) and list[j].needs.holds(i))
    }
  }
}

// Whether `available` is right, as far as the first few options' flaws go.
spec fn Candidates.has_available(self, options: [Option], count: Int) -> Bool {
  is_closed(@list, @available) and @required.is_within(@available) and every i, option in options {
    if @available.holds(i) {
      i >= count or not is_flawed(option, options)
    } else {
      needs_flawed(@list, i, options)
    }
  }
}

spec fn Candidates.keeps_apart(self, i: Int, j: Int) -> Bool {
  require 0 <= i < @list.size, 0 <= j < @list.size

  i == j
    or @list[i].rivals.holds(j)
      and @list[j].rivals.holds(i)
      and not (@required.holds(i) and @required.holds(j))
}

pub spec fn Candidates.is_rival_of_required(self, index: Int) -> Bool {
  any j in 0..@list.size { @required.holds(j) and @list[j].rivals.holds(index) }
}

proof fn direct_dependencies(options: [Option]) {
  claim every a in options {
    every b in options {
      if a.depends_on.has(b.id) { depends(options, a.id, b.id) }
    }
  } by {
    prove Chain { ids: [a.id, b.id] }.links(options, a.id, b.id)
  }
}

pub proof fn dependencies_join(options: [Option], first: Id, middle: Id, last: Id) {
  claim if depends(options, first, middle) and depends(options, middle, last) {
    depends(options, first, last)
  }

  prove every a: Chain {
    every b: Chain {
      if a.links(options, first, middle) and b.links(options, middle, last) {
        depends(options, first, last)
      }
    }
  } by {
    prove Chain { ids: a.ids + b.ids[1..] }.links(options, first, last)
  }
}

proof fn chain_is_needed(candidates: Candidates, request: Request, chain: Chain, i: Int, j: Int) {
  spec options = request.options

  require candidates.is_well_formed(), candidates.describe(request)
  require 0 <= i < options.size, 0 <= j < options.size
  require chain.links(options, options[i].id, options[j].id)
  decreases chain.ids.size

  claim candidates.list[i].needs.holds(j)

  if chain.ids.size > 2 {
    if options.find_where(option => option.id == chain.ids[1]) is some(next) {
      chain_is_needed(candidates, request, Chain { ids: chain.ids[1..] }, next, j)
    }
  }
}

proof fn has_no_problem(candidates: Candidates, request: Request) {
  spec options = request.options

  require candidates.is_well_formed(), candidates.describe(request)

  claim every problem: Problem { not has_problem(options, problem) }

  prove every i in 0..options.size {
    every j in 0..options.size {
      if depends(options, options[i].id, options[j].id) { candidates.list[i].needs.holds(j) }
    }
  } by {
    prove every chain: Chain {
      if chain.links(options, options[i].id, options[j].id) { candidates.list[i].needs.holds(j) }
    } by {
      chain_is_needed(candidates, request, chain, i, j)
    }
  }

  prove every id: Id {
    if depends(options, id, id) { is_offered(options, id) }
  }

  prove every i, option in options {
    if is_needed(options, option.id) { candidates.required.holds(i) }
  }
}
