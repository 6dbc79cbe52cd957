// The exceptions that appeals have won.
part of rulebook

// The exceptions that were won against one term or rejection.
pub fn Rulebook.exceptions_to(self, subject: Str) -> List<Exception> {
  claim every exception in result {
    exception.reason.subject() == subject
      and any id: Text { @exceptions.row(id) == some(exception) }
  }

  claim every id: Text {
    if @exceptions.row(id) is some(exception) and exception.reason.subject() == subject {
      result.has(exception)
    }
  }

  @exceptions.all_with_key(it => it.subject, subject).values()
}

// One that's already granted isn't added again, so revoking it once is enough. Nor is one whose
// term or rejection has gone since it was flagged.
pub fn Rulebook.grant(edit self, id: Str, take exception: Exception) {
  claim if (old self).is_consistent() { @is_consistent() }
  claim @differs_only_in_exceptions(old self)
  claim if not (old self).still_has(exception.reason) { identical(self, old self) }
  claim every key: Text {
    @exceptions.row(key) == (old @exceptions).row(key)
      or ((old @exceptions).row(key) is none and @exceptions.row(key) == some(exception))
  }

  if not @still_has(exception.reason) { return }
  granted = @exceptions_to(exception.reason.subject())
  if exception.scope.is_among(granted, @normalizer()) { return }
  @exceptions.insert(id, exception)
}

// Whether the term or the rejection that a flag named is still there. A rejection that has been
// made again with other words isn't the same one.
fn Rulebook.still_has(self, reason: Reason) -> Bool {
  match reason {
    :term(found) => @terms.has(found.id)
    :resemblance(likeness) =>
      @rejections.get(likeness.listing) is some(rejection) and rejection.is_named_by(likeness)
  }
}

pub fn Rulebook.revoke(edit self, id: Str) {
  claim if (old self).is_consistent() { @is_consistent() }

  if not @exceptions.has(id) { fail error.not_found() }
  @exceptions.remove(id)
}

fn Rulebook.revoke_all_to(edit self, subject: Str) {
  for id in @exceptions.all_with_key(it => it.subject, subject).keys() { @exceptions.remove(id) }
}
