// How far the reader has come with a run of either kind: her matches, and then the bridge.
import json { Json }
import ./run { Notch }

// A run holds this as a `Flat`, so that these fields are saved beside its own, as they always were.
// How many matches it takes isn't saved, so the run passes that in as `match_count`.
pub type Progress {
  pub readonly submitted: List<Notch> = [],
  pub readonly is_bridged: Bool = false,
  // True from the last match until the bridge is first drawn out. The page didn't always save this,
  // and where it didn't, she may have had a look.
  pub readonly is_bridge_unseen: Bool = false,
}
  claim if @is_bridge_unseen { not @is_bridged }

pub Progress is Json

pub fn Progress.new() -> Progress { Progress {} }

// Every run claims this of its progress. There's no bridge until all the matches are in.
pub spec fn Progress.fits(self, match_count: Int) -> Bool {
  if @is_bridged or @is_bridge_unseen {
    @submitted.size == match_count
  } else {
    @submitted.size <= match_count
  }
}

pub fn Progress.is_complete(self, match_count: Int) -> Bool { @submitted.size == match_count }

// Even a bridge that stops short carries the reference's paint up to her patch. A match that was
// made after that would be made knowing the answer.
pub fn Progress.can_take_back(self, match_count: Int) -> Bool {
  proved require @fits(match_count)
  claim if @submitted.size < match_count {
    result == (@submitted.size > 0)
  } else {
    result == @is_bridge_unseen
  }

  claim if @is_bridged { not result }

  if @is_complete(match_count) { @is_bridge_unseen } else { not @submitted.is_empty() }
}

pub type BridgeState = unseen | drawn_out | laid

// This is for a run whose matches are all in.
pub fn Progress.bridge_state(self) -> BridgeState {
  if @is_bridged { :laid } else if @is_bridge_unseen { :unseen } else { :drawn_out }
}

// The same matches, as they are whatever has been done with the bridge.
pub fn Progress.without_bridge(self) -> Progress { Progress { submitted: @submitted } }

pub type Change = submit(Notch) | take_back | draw_out_bridge | lay_bridge

pub fn Progress.apply(edit self, change: Change, match_count: Int) {
  proved require @fits(match_count) and match_count > 0

  match change {
    :submit(notch) => @submit(notch, match_count)
    :take_back => @take_back(match_count)
    :draw_out_bridge => @draw_out_bridge()
    :lay_bridge => @lay_bridge(match_count)
  }
}

fn Progress.submit(edit self, notch: Notch, match_count: Int) {
  proved require @fits(match_count)
  claim @is_bridged == old @is_bridged
  claim if old @is_complete(match_count) {
    identical(self, old self)
  } else {
    @submitted == old @submitted + [notch] and @can_take_back(match_count)
  }

  if @is_complete(match_count) { return }
  @submitted.push(notch)
  @is_bridge_unseen = @is_complete(match_count)
}

fn Progress.take_back(edit self, match_count: Int) {
  proved require @fits(match_count) and match_count > 0
  claim identical(self, Progress { ..old self, submitted: @submitted, is_bridge_unseen: false })
  claim if old @can_take_back(match_count) {
    @submitted == (old @submitted)[..old @submitted.size - 1]
  } else {
    identical(self, old self)
  }

  if not @can_take_back(match_count) { return }
  @is_bridge_unseen = false
  _ = @submitted.pop()
}

fn Progress.draw_out_bridge(edit self) {
  claim identical(self, Progress { ..old self, is_bridge_unseen: false })

  @is_bridge_unseen = false
}

fn Progress.lay_bridge(edit self, match_count: Int) {
  claim identical(self, Progress {
    ..old self,
    is_bridged: old @is_complete(match_count),
    is_bridge_unseen: false,
  })

  @draw_out_bridge()
  @is_bridged = @is_complete(match_count)
}
