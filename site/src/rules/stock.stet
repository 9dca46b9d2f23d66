// One product's stock, both as the computer has it and as it really is. Only this file can change
// either number.
import ./mistakes { Mistake, gap }

// A record and its shelf at one moment, with the mistakes that lie between them.
pub type Audit {
  pub readonly day: Int,
  pub readonly recorded: Int,
  pub readonly shelf: Int,
  pub readonly mistakes: List<Mistake>,
}
  claim @recorded - @shelf == @mistakes.sum(gap)

pub type Stock {
  pub readonly recorded: Int = 0,
  pub readonly shelf: Int = 0,
  // These are in the building, but no customer can find them.
  pub readonly misplaced: Int = 0,
  // The mistakes since the last count. Each count keeps the ones that it settled.
  pub readonly mistakes: List<Mistake> = [],
  pub readonly counts: List<Audit> = [],
  // All that has really come into the building, and all that has left it.
  pub readonly arrived: Int = 0,
  pub readonly departed: Int = 0,
}
  // The logged mistakes add up to exactly the difference between the record and the shelf.
  claim @recorded - @shelf == @mistakes.sum(gap)
  // Goods don't come from nowhere, or vanish without leaving.
  claim @shelf + @misplaced == @arrived - @departed
  claim @shelf >= 0 and @misplaced >= 0

pub fn Stock.new() -> Stock { Stock {} }

pub fn Stock.receive(edit self, units: Int) {
  require units >= 0
  claim @shelf == old @shelf + units and @recorded == old @recorded + units

  @recorded += units
  @shelf += units
  @arrived += units
}

// Returns how many the buyer gets, which has nothing to do with the record.
pub fn Stock.sell(edit self, wanted: Int) -> Int {
  require wanted >= 0
  claim result == min(wanted, old @shelf)
  claim @shelf == old @shelf - result and @recorded == old @recorded - result

  sold = min(wanted, @shelf)
  @recorded -= sold
  @shelf -= sold
  @departed += sold
  sold
}

// A mistake can only move goods that are there to be moved.
pub fn Stock.can_suffer(self, mistake: Mistake) -> Bool {
  match mistake.cause {
    :misplaced | :short_delivery | :stolen | :broken => mistake.units <= @shelf
    :turned_up => mistake.units <= @misplaced
    :rung_as_twin | :rung_for_twin => true
  }
}

// A delivery or a sale is first entered as if it went well, and a mistake then undoes part of it.
pub fn Stock.suffer(edit self, mistake: Mistake) {
  require @can_suffer(mistake)
  claim @mistakes == old @mistakes + [mistake]

  units = mistake.units
  match mistake.cause {
    :misplaced => {
      @shelf -= units
      @misplaced += units
    }
    :turned_up => {
      @shelf += units
      @misplaced -= units
    }
    :short_delivery => {
      @shelf -= units
      @arrived -= units
    }
    :stolen | :broken => {
      @shelf -= units
      @departed += units
    }
    :rung_as_twin => @recorded += units
    :rung_for_twin => @recorded -= units
  }

  @mistakes.push(mistake)
}

pub fn Stock.audit(self, day: Int) -> Audit {
  claim result.recorded == @recorded and result.shelf == @shelf and result.mistakes == @mistakes

  Audit { day, recorded: @recorded, shelf: @shelf, mistakes: @mistakes }
}

pub spec fn has_same_goods(a: Stock, b: Stock) -> Bool {
  a.shelf == b.shelf
    and a.misplaced == b.misplaced
    and a.arrived == b.arrived
    and a.departed == b.departed
}

pub fn Stock.count(edit self, day: Int) {
  claim @recorded == @shelf and @mistakes.is_empty()
  claim has_same_goods(self, old self)
  claim @counts == old @counts + [(old self).audit(day)]

  @counts.push(@audit(day))
  @recorded = @shelf
  @mistakes = []
}

// Carries the misplaced boxes to the shelf, and books them in.
pub fn Stock.recover(edit self) {
  claim @misplaced == 0 and @shelf == old @shelf + old @misplaced
  claim @recorded - @shelf == old @recorded - old @shelf

  @recorded += @misplaced
  @shelf += @misplaced
  @misplaced = 0
}
