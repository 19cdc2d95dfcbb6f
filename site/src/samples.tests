// Values that several files of tests share.
import ./measurement { Measurement }
import ./run { Match }
import ./scene { Scene, hex }

// The matches of a reader who missed a reference of 50 by these amounts.
pub fn matches_missing_by(misses: [Int]) -> List<Match> {
  List.filled_by(misses.size, i => Match {
    reference: 50,
    chosen: 50 + misses[i],
    is_swapped: i is 1 | 3 | 5,
    is_at_end: false,
  })
}

// Misses with a bias of 8 steps, a scatter of 1 and no lean.
pub const eight_lighter = [9, -7, 8, -8, 7, -9]

pub const ochres_company = Scene { layout: :grounds, first: hex("#2f7fa6"), second: hex("#f7a41d") }

pub fn deal_measurement(paint: Str, seed: Int = 1) -> Measurement {
  Measurement(ochres_company, hex(paint), :lightness, seed)
}

// The page saved this before it could measure studies.
pub const earlier_notebook = [
  `{"runs":[{"plate":"first_look","reference":47,"trials":[{"lowest":2,"start":6}],"submitted":[],`,
  `"is_bridged":false},{"plate":"light_and_dark","reference":53,"trials":[{"lowest":5,"start":4},`,
  `{"lowest":2,"start":8},{"lowest":12,"start":66},{"lowest":10,"start":71},`,
  `{"lowest":23,"start":6},{"lowest":0,"start":5}],"submitted":[],"is_bridged":false},`,
  `{"plate":"warm_and_cool","reference":49,"trials":[{"lowest":24,"start":12},`,
  `{"lowest":17,"start":2},{"lowest":7,"start":71},{"lowest":13,"start":69},`,
  `{"lowest":21,"start":4},{"lowest":16,"start":9}],"submitted":[],"is_bridged":false},`,
  `{"plate":"stripes","reference":46,"trials":[{"lowest":24,"start":6},{"lowest":2,"start":11},`,
  `{"lowest":14,"start":68},{"lowest":12,"start":67},{"lowest":21,"start":3},`,
  `{"lowest":22,"start":3}],"submitted":[31,40],"is_bridged":false},`,
  `{"plate":"shadow","reference":53,"trials":[{"lowest":2,"start":7},{"lowest":18,"start":11},`,
  `{"lowest":5,"start":67},{"lowest":0,"start":66},{"lowest":1,"start":5},`,
  `{"lowest":10,"start":6}],"submitted":[66,22,58,39,66,31],"is_bridged":true}]}`,
].join("")
