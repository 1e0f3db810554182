// How a request compares with one that has only some of its options.

part of needs

pub spec fn are_sound(options: [Option]) -> Bool {
  has_unique_ids(options) and every id: Id { not depends(options, id, id) }
}

// Whether an id is one of these, or one of these depends on it.
pub spec fn is_reached(options: [Option], ids: [Id], id: Id) -> Bool {
  ids.has(id) or any first in ids { depends(options, first, id) }
}

pub spec fn narrowed_to(request: Request, ids: [Id]) -> Request {
  options = request.options.filter(option => is_reached(request.options, ids, option.id))
  Request { ..request, options }
}

// No more options than this are needed, if these are required too.
pub spec fn most_needed(options: [Option], ids: [Id]) -> Int {
  options.count(option => {
    option.is_required or ids.has(option.id) or is_depended_on(options, option.id)
  })
}
