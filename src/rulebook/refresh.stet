// How the rejections' fingerprints catch up, after the tables or the stock phrases are saved.
part of rulebook

// How much rejected text one change fingerprints again, while other writers wait.
const bytes_per_refresh = 200_000

pub fn Rulebook.is_refreshing(self) -> Bool { @refresh.has(only) }

// Screening against old fingerprints could miss a rejected item, so it has to wait.
pub fn Rulebook.check_refreshed(self) {
  if @is_refreshing() {
    fail error.with_retry_after(error.unavailable(code: "refreshing"), 1s)
  }
}

// The background job's step.
pub fn Rulebook.continue_refresh(edit self) {
  claim if (old self).is_consistent() { @is_consistent() }

  refresh = @refresh.get(only) else panic("the job only runs when a refresh is due")
  @refresh_after(refresh.after, refresh.due + 1ms)
}

// Fingerprints one batch of rejections, and schedules the next if any are left.
fn Rulebook.refresh_after(edit self, after: Text?, due: Moment) {
  claim identical(self, Rulebook { ..old self, rejections: @rejections, refresh: @refresh })
  claim if after is none or (old self).rejections_follow(@normalizer(), after) {
    @rejections_follow(@normalizer(), @refresh.row(only)?.after)
  }

  claim every id: Text {
    @rejections.row(id)?.wording == (old @rejections).row(id)?.wording
  }

  normalizer = @normalizer()
  listed = @stock()
  var last = after, bytes = 0
  while @rejections.all().after(last).limit(1).to_list() is [(id, rejection)] {
    invariant if after is none or (old self).rejections_follow(normalizer, after) {
      last is none or @rejections_follow(normalizer, last)
    }

    if bytes >= bytes_per_refresh and last is some(done) {
      return @refresh.put(only, Refresh { after: done, due })
    }

    fingerprint = fingerprint_of(normalizer, listed, rejection.wording)
    if fingerprint != rejection.fingerprint {
      @rejections.put(id, Frozen.of(Rejection { ..rejection.value, fingerprint }))
    }

    bytes += id.size + rejection.wording.title.size + rejection.wording.description.size
    last = id
  }

  @refresh.remove(only)
}
