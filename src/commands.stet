// Carries out requests. A write gets its reply only once it's on disk.
import server/rules
import server/saved_state
import ./measurement { Antenna, ObservationId, Reading }
import ./protocol { Request }
import ./rejection { Rejection }
import ./replies
import ./roster { Caller, Roster }
import ./scaling { Scale }
import ./solver { Consensus }
import ./state { Defaults, State, database }

// Returns the reply.
pub fn run(array: Roster, caller: Caller, request: Request) -> Text {
  // An agent reports only as its own antenna, and only an operator changes anything else.
  claim before report(_, _, own, _, _) { caller is :agent(antenna) and antenna == own }
  claim before measurement.from_report(own, _, _) { caller is :agent(antenna) and antenna == own }
  claim if caller is :agent(_) {
    set_reference never called and set_scale never called and forget never called
  }

  // The store gets just what was asked for, and from someone who may ask.
  claim before State.record(_, id, measured) {
    caller is :agent(own)
      and request is :report(asked, other, reading)
      and id == asked
      and measurement.from_report(own, other, reading) == measured
  }

  claim before State.set_reference(_, id, reference, _) {
    caller is :operator(_) and request == :set_reference(id, reference)
  }

  claim before State.set_scale(_, id, scale, _) {
    caller is :operator(_) and request == :set_scale(id, scale)
  }

  claim before State.forget(_, id) { caller is :operator(_) and request == :forget(id) }

  // The step is for answering questions, and no question changes the store.
  claim if request.is_question() { saved_state.Database.change never called }

  // No write is confirmed without being made.
  claim if succeeds and request is :report(_, _, _) { State.record returned _ }
  claim if succeeds and request is :set_reference(_, _) { State.set_reference returned _ }
  claim if succeeds and request is :set_scale(_, _) { State.set_scale returned _ }
  claim if succeeds and request is :forget(_) { State.forget returned _ }
  claim if succeeds { saved_state.Database.change never failed }
  claim if succeeds
      and request is :report(_, _, _) | :set_reference(_, _) | :set_scale(_, _) | :forget(_) {
    saved_state.Database.change returned _
  }

  // An agent gets its own antenna's correction, in the observation that it asked about and in the
  // array's step.
  claim if succeeds and request is :correction(id) {
    caller is :agent(own) and any solver.consensus(asked) returned found {
      asked == id
        and result == replies.correction(
          found.solution.correction(own, found.reference, array.step),
          found.reference,
        )
    }
  }

  claim if succeeds and request is :antennas(id) {
    any solver.consensus(asked) returned found {
      asked == id and result == replies.antennas(found.solution, found.reference, array.step)
    }
  }

  // QUALITY's reply is made from the solution alone, which knows no reference.
  claim if succeeds and request is :quality(id) {
    any solver.consensus(asked) returned found {
      asked == id and result == replies.quality(found.solution)
    }
  }

  // An operator always gets the list of what's stored, without a fit, and an agent never does.
  claim if request is :observations {
    succeeds == (caller is :operator(_)) and solver.consensus never called
  }

  claim if succeeds and request is :observations {
    any saved_state.Database<State>.state() returned saved {
      result == replies.observations(saved.summaries())
    }
  }

  match request {
    :report(id, other, reading) => report(array, id, caller.own_antenna(), other, reading)
    :correction(id) => {
      own = caller.own_antenna()
      Consensus { solution, reference } = solver.consensus(id)
      replies.correction(solution.correction(own, reference, array.step), reference)
    }
    :antennas(id) => {
      Consensus { solution, reference } = solver.consensus(id)
      replies.antennas(solution, reference, array.step)
    }
    :links(id) => replies.links(solver.consensus(id).solution)
    :quality(id) => replies.quality(solver.consensus(id).solution)
    :set_reference(id, reference) => {
      caller.check_is_operator()
      array.check_has(reference)
      set_reference(id, reference, array.defaults)
      "OK"
    }
    :set_scale(id, scale) => {
      caller.check_is_operator()
      set_scale(id, scale, array.defaults)
      "OK"
    }
    :forget(id) => {
      caller.check_is_operator()
      forget(id)
      "OK"
    }
    :observations => {
      caller.check_is_operator()
      replies.observations(database.state().summaries())
    }
  }
}

fn report(
  array: Roster,
  id: ObservationId,
  own: Antenna,
  other: Antenna,
  reading: Reading,
) -> Text {
  array.check_has(other)
  measured = measurement.from_report(own, other, reading) else fail Rejection.same_antenna
  defaults = array.defaults
  recorded = database.change(rules.no_caller(), (state, _) => {
    state.open_if_new(id, defaults)
    state.record(id, measured)
  })

  "OK {recorded.name}"
}

fn set_reference(id: ObservationId, reference: Antenna, defaults: Defaults) {
  database.change(rules.no_caller(), (state, _) => state.set_reference(id, reference, defaults))
}

fn set_scale(id: ObservationId, scale: Scale, defaults: Defaults) {
  database.change(rules.no_caller(), (state, _) => state.set_scale(id, scale, defaults))
}

fn forget(id: ObservationId) {
  database.change(rules.no_caller(), (state, _) => state.forget(id))
}
