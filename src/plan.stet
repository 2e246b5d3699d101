// A job's steps, and the order that their prerequisites put them in. Nothing here knows about the
// window or about who may do what.
import bytes { Bytes }
import ./refusal { Refusal }
import ./values { Estimate, Name, Note }

// These keep a job small enough to save and to send whole at every change.
const max_steps = 500
const max_needs = 50

pub data Step {
  name: Name,
  title: Note? = none,
  needs: List<Name> = [],  // Its prerequisites.
  work_time: Estimate,
  undo_time: Estimate,
}

pub type Plan { pub readonly steps: List<Step> = [] } where steps.size <= max_steps
  // Names are unique, and no step needs itself or a later one. So there are no cycles.
  claim every j in 0..@steps.size {
    not @steps[j].needs.has(@steps[j].name) and every i in 0..j {
      @steps[i].name != @steps[j].name and not @steps[i].needs.has(@steps[j].name)
    }
  }
  // Every prerequisite is in the plan.
  claim every step in @steps {
    every need in step.needs {
      any other in @steps { other.name == need }
    }
  }

pub Plan is Bytes

pub fn Plan.new() -> Plan { Plan {} }

fn Plan.has(self, name: Name) -> Bool { @steps.any(step => step.name == name) }

pub fn Plan.add(edit self, take step: Step) {
  if @has(step.name) { fail Refusal.step_exists }
  if not step.needs.all(need => @has(need)) { fail Refusal.no_such_step }
  if @steps.size >= max_steps or step.needs.size > max_needs { fail Refusal.plan_full }
  @steps.push(step)
}
