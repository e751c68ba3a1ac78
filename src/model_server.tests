// A slow and obvious version of what the server keeps, for agents that make honest reports.
import ./model { Judged, Line, words }
import ./network { Link }
import ./samples { Noise, name }
import ./scaling { Scale }

// With so few of each, drawn requests often meet.
pub type Dish = Int where 0 <= it <= 3

pub table Id | number: Int {
  usual      | 7
  other      | 70
}

// A request, together with who sends it.
pub type Action =
  | report(Id, own: Dish, other: Dish, Noise)
  | correction(Id, own: Dish)
  | antennas(Id)
  | links(Id)
  | quality(Id)
  | set_reference(Id, Dish)
  | set_scale(Id, Scale)
  | forget(Id)
  | observations

const truth: List<samples.SmallDelay> = [0, 1_000, -700, 250]

// Returns who sends the request, and its line.
pub fn Action.request(self) -> (Text, Text) {
  match self {
    :report(id, own, other, noise) => {
      link = samples.honest_link(truth, own, other, noise)
      times = "{model.nanoseconds(F64(link.delay))} {model.nanoseconds(link.uncertainty)}"
      (name(own), "REPORT {id.number} {name(other)} {times}")
    }
    :correction(id, own) => (name(own), "CORRECTION {id.number}")
    :antennas(id) => ("e", "ANTENNAS {id.number}")
    :links(id) => ("e", "LINKS {id.number}")
    :quality(id) => ("e", "QUALITY {id.number}")
    :set_reference(id, reference) => ("ops", "REFERENCE {id.number} {name(reference)}")
    :set_scale(id, :auto) => ("ops", "SCALE {id.number} auto")
    :set_scale(id, :fixed(factor)) => ("ops", "SCALE {id.number} {factor}")
    :forget(id) => ("ops", "FORGET {id.number}")
    :observations => ("ops", "OBSERVATIONS")
  }
}

data Observation {
  reference: Dish = 0,
  scale: Scale = :fixed(1),
  links: Map<(Int, Int), Link> = Map(),
}

fn Observation.judged(self) -> List<Judged> {
  @links.values().map(link => Judged { link, verdict: :accepted })
}

// Four dishes make too few triangles for there to be a choice.
fn Observation.factor(self) -> F64 { model.factors(@scale, @links.values())[0] }

fn Observation.scaled(self) -> List<Judged> { model.scaled(@judged(), @factor()) }

// `step` is `--step`, in picoseconds.
pub data Server { observations: Map<Id, Observation> = Map(), step: Int = 1 }

pub fn Server.answer(edit self, action: Action) -> List<Line> {
  unknown: List<Line> = [words("ERR unknown_observation")]
  match action {
    :report(id, own, other, noise) => {
      if own == other { return [words("ERR same_antenna")] }
      [words("OK {@record(id, samples.honest_link(truth, own, other, noise))}")]
    }
    :correction(id, own) => {
      found = @observations.get(id) else return unknown
      [model.correction(found.scaled(), own, found.reference, @step)]
    }
    :antennas(id) => {
      found = @observations.get(id) else return unknown
      model.antennas(found.scaled(), found.reference, @step)
    }
    :links(id) => {
      found = @observations.get(id) else return unknown
      model.links(found.judged(), found.factor())
    }
    :quality(id) => {
      found = @observations.get(id) else return unknown
      model.quality(found.judged(), found.scale, found.factor())
    }
    :set_reference(id, reference) => {
      @observations.get_or_insert(id, Observation {}).reference = reference
      [words("OK")]
    }
    :set_scale(id, scale) => {
      @observations.get_or_insert(id, Observation {}).scale = scale
      [words("OK")]
    }
    :forget(id) => if @observations.swap_remove(id) is none { unknown } else { [words("OK")] }
    :observations => {
      lines = Id.all.sorted_by(id => id.number).filter_map(id => {
        found = try @observations.get(id)
        some(words("{id.number} {name(found.reference)} {found.links.size}"))
      })

      [words("OK {lines.size}")] + lines
    }
  }
}

fn Server.record(edit self, id: Id, sent: Link) -> Text {
  turned = Link { ..sent, first: sent.second, second: sent.first, delay: -sent.delay }
  link = if sent.first < sent.second { sent } else { turned }
  edit found = @observations.get_or_insert(id, Observation {})
  earlier = found.links.put((link.first, link.second), link) else return "added"
  if earlier == link { "unchanged" } else { "replaced" }
}
