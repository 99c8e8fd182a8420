// The cloud: a ring of puffs, and a ledger of each one that has come or gone.
import ./body { has_body, pulled_together }
import ./silhouettes
import ./vector { Vector }

pub const first_puffs = 64
pub const fewest_puffs = 24
pub const most_puffs = 160

// Neighbors that are pulled further apart than this get a new puff between them, and those that
// are pressed closer than this become one.
const widest_gap = 24.0
const narrowest_gap = 9.0

pub data Ledger { billowed: Int = 0, merged: Int = 0, rained: Int = 0 }

// Nothing that was counted has been forgotten.
pub spec fn keeps_counts(before: Ledger, after: Ledger) -> Bool {
  after.billowed >= before.billowed
    and after.merged >= before.merged
    and after.rained >= before.rained
}

// Each puff that has billowed out or merged during the call is on its own line, however many others
// came or went. A Cloud's lines add up to its puffs, so that leaves the right count for rain too.
pub spec fn counts_each(before: Ledger, after: Ledger) -> Bool {
  after.billowed == before.billowed + Cloud.billow.calls.size
    and after.merged == before.merged + Cloud.merge.calls.size
}

// The puffs run counterclockwise, and are measured from the cloud's middle.
pub type Cloud { pub readonly puffs: List<Vector>, pub readonly ledger: Ledger = Ledger {} }
  // Every gain and every loss is counted.
  claim @puffs.size == first_puffs + @ledger.billowed - @ledger.merged - @ledger.rained
  claim @ledger.billowed >= 0 and @ledger.merged >= 0 and @ledger.rained >= 0
  // No weather can wipe the cloud out, or make it grow without end.
  claim fewest_puffs <= @puffs.size <= most_puffs
  claim has_body(@puffs)

pub fn Cloud.rabbit() -> Cloud {
  claim result.ledger == Ledger { billowed: 0, merged: 0, rained: 0 }

  points = silhouettes.of(:rabbit)
  Cloud { puffs: List.filled_by(first_puffs, i => along(points, F64(i) / F64(first_puffs))) }
}

// The point that's this share of the way around a ring.
fn along(ring: [Vector], share: F64) -> Vector {
  position = share * F64(ring.size)
  index = position.floor().to_int_clamped()
  ring[index].toward(ring[(index + 1) % ring.size], position - position.floor())
}

// Moves each puff, and then lets the cloud pull itself together. It holds its shape against a push
// that would leave it no body.
pub fn Cloud.push(edit self, moves: [Vector]) {
  require moves.size == @puffs.size
  claim @ledger.rained == old @ledger.rained
  claim counts_each(old @ledger, @ledger)

  moved = pulled_together(List.filled_by(@puffs.size, i => @puffs[i] + moves[i]))
  if not has_body(moved) { return }
  @puffs = moved
  @merge_crowded()
  @fill_gaps()
}

// Lets the cloud pull itself together and fill its gaps, with nothing pushing it.
pub fn Cloud.close_up(edit self) { @push(List.filled(@puffs.size, Vector {})) }

// Lets the highest puff fall, unless the cloud can't spare it.
pub fn Cloud.rain(edit self) {
  spec fallen = if old @can_rain() { 1 } else { 0 }
  claim @puffs.size == old @puffs.size - fallen and @ledger.rained == old @ledger.rained + fallen
  claim @ledger.billowed == old @ledger.billowed
  claim counts_each(old @ledger, @ledger)

  if not @can_rain() { return }
  _ = @puffs.remove(@highest())
  @ledger.rained += 1
}

// Whether the cloud can spare its highest puff, and would still have a body after closing up.
fn Cloud.can_rain(self) -> Bool {
  highest = @highest()
  @can_spare(highest) and has_body(pulled_together(without(@puffs, highest)))
}

fn Cloud.can_spare(self, index: Int) -> Bool {
  @puffs.size > fewest_puffs and has_body(without(@puffs, index))
}

fn without(puffs: [Vector], index: Int) -> List<Vector> { puffs[..index] + puffs[index + 1..] }

pub fn Cloud.highest(self) -> Int {
  var highest = 0
  for i, puff in @puffs {
    if puff.y > @puffs[highest].y { highest = i }
  }

  highest
}

fn Cloud.merge_crowded(edit self) {
  claim @ledger.merged - old @ledger.merged == old @puffs.size - @puffs.size >= 0
  claim identical(@ledger, Ledger { ..old @ledger, merged: @ledger.merged })
  claim counts_each(old @ledger, @ledger)

  for i in reverse 0..@puffs.size {
    if gap_after(@puffs, i).length() < narrowest_gap and @can_spare(i) { @merge(i) }
  }
}

fn Cloud.merge(edit self, index: Int) {
  proved require @can_spare(index)
  claim @puffs.size == old @puffs.size - 1
  claim @ledger == Ledger { ..old @ledger, merged: old @ledger.merged + 1 }

  _ = @puffs.remove(index)
  @ledger.merged += 1
}

fn Cloud.fill_gaps(edit self) {
  claim @ledger.billowed - old @ledger.billowed == @puffs.size - old @puffs.size >= 0
  claim identical(@ledger, Ledger { ..old @ledger, billowed: @ledger.billowed })
  claim counts_each(old @ledger, @ledger)

  for i in reverse 0..@puffs.size {
    gap = gap_after(@puffs, i)
    if @puffs.size < most_puffs and gap.length() > widest_gap {
      @billow(i + 1, @puffs[i] + gap / 2.0)
    }
  }
}

fn Cloud.billow(edit self, index: Int, puff: Vector) {
  require @puffs.size < most_puffs
  claim @puffs.size == old @puffs.size + 1
  claim @ledger == Ledger { ..old @ledger, billowed: old @ledger.billowed + 1 }

  @puffs.insert(index, puff)
  @ledger.billowed += 1
}

fn gap_after(ring: [Vector], index: Int) -> Vector { ring[(index + 1) % ring.size] - ring[index] }
