// Plain feeds, in a form that's quick to write down.
import blend { Batch, Level, Plan, Property, Range, Source }

// Each level is a value and its uncertainty. Those that are left off the end are 0 ± 0.
pub data Bin { cost: F64, levels: List<(F64, F64)> = [], share: Range = Range {} }

pub data Feed { size: Int, targets: List<Range>, bins: List<Bin> }

pub const nil = (0.0, 0.0)

pub fn Bin.new(cost: F64, levels: [(F64, F64)] = []) -> Bin { Bin { cost, levels } }

pub fn between(low: F64, high: F64) -> Range { Range { low, high } }

pub fn Feed.reversed(self) -> Feed { Feed { ..self, bins: @bins.reversed() } }

// The batch is empty, and any one bin could fill it.
pub fn Feed.plan(self, margin: F64 = 2.0) -> Plan {
  properties = List.filled_by(@targets.size, i => Property { name: "{i}", target: @targets[i] })
  sources = List.filled_by(@bins.size, i => Source {
    name: "{i}",
    cost: @bins[i].cost,
    stock: @size,
    makeup: List.filled_by(properties.size, property => {
      (value, uncertainty) = @bins[i].levels.get(property) else nil
      Level("{property}", value, uncertainty)
    }),
    share: @bins[i].share,
  })

  Batch(@size, properties, sources).plan(margin)
}
