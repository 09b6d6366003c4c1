// How a design is drawn: a patch at a time, in three layers.
import ./design { Design, Dipped, Goal, Pool }

pub table Layer | title: Str | first_paint: Paint {
  pools         | "Pools"    | :pool(1)
  picture       | "Picture"  | :goal(4)
  dip           | "Dip"      | :dipped(4)
}

pub type Paint = pool(Pool) | goal(Goal) | dipped(Dipped)

pub fn Paint.symbol(self) -> Text {
  match self {
    :pool(pool) => "{Char(u8(pool + 'a'))}"
    :goal(units) => "{units}"
    :dipped(units) => "{units}"
  }
}

pub fn Paint.put_on(self, edit design: Design, patch: Int) {
  match self {
    :pool(pool) => design.pools[patch] = pool
    :goal(units) => design.picture[patch] = units
    :dipped(units) => design.dip[patch] = units
  }
}

pub fn Layer.paint_at(self, design: Design, patch: Int) -> Paint {
  match self {
    :pools => :pool(design.pools[patch])
    :picture => :goal(design.picture[patch])
    :dip => :dipped(design.dip[patch])
  }
}

pub table paints_of(layer: Layer) -> List<Paint> {
  :pools   => List.filled_by(25, pool => Paint.pool(Pool(pool)))
  :picture => [:goal(2), :goal(3), :goal(4)]
  :dip     => List.filled_by(9, index => Paint.dipped(Dipped(index + 1)))
}

// Of the pools' many letters, a palette has just those in use, the chosen one and a new one.
pub fn Layer.palette(self, design: Design, chosen: Paint) -> List<Paint> {
  paints = paints_of(self)
  if self != :pools { return paints }
  used = design.pools.map(pool => Paint.pool(pool))
  fresh = paints.first_where(paint => not used.has(paint))
  paints.filter(paint => used.has(paint) or paint == chosen or paint == fresh)
}
