// The form for the gear's name and target, its allowances and its hinge.
import ../editor
import ../rules/balance { Degrees, Hinge, Swing }
import ../rules/drafts { PositionDraft }
import ../rules/growth { Rates }
import ../rules/parts { Mass, Percent }
import ../rules/project { Project }
import ./fields { FormDialog, NameField, PositionFields }

data Settings {
  name: Text,
  target: Mass?,
  estimated: Percent?,
  calculated: Percent?,
  weighed: Percent?,
  hinge_at: PositionDraft,
  swing: Swing,
  degrees: Degrees?,
}

fn Settings.from(gear: Project) -> Settings {
  (rates, hinge) = (gear.design.rates, gear.design.hinge)
  Settings {
    name: gear.name,
    target: gear.design.target,
    estimated: rates.estimated,
    calculated: rates.calculated,
    weighed: rates.weighed,
    hinge_at: PositionDraft.from(hinge.at),
    swing: hinge.swing,
    degrees: hinge.degrees,
  }
}

fn Settings.rates(self) -> Rates? {
  (estimated, calculated, weighed) = (try @estimated, try @calculated, try @weighed)
  if weighed <= calculated <= estimated { Rates { estimated, calculated, weighed } } else { none }
}

pub view SettingsForm(gear: Project) {
  var draft = Settings.from(gear)
  var problem: Text? = none

  fn save() {
    (name, target) = (@draft.name.trim(), @draft.target else return)
    hinge = Hinge {
      at: @draft.hinge_at.position() else return,
      swing: @draft.swing,
      degrees: @draft.degrees else return,
    }

    rates = @draft.rates() else {
      @problem = "An allowance can't grow as a mass becomes better known."
      return
    }

    @problem = editor.finish(it => {
      (it.name, it.design.target, it.design.rates, it.design.hinge) = (name, target, rates, hinge)
    })
  }

  <FormDialog
    title="Settings"
    is_changed={@draft != Settings.from(gear)}
    problem={@problem}
    on.submit={save()}
  >
    <div class="fields">
      <NameField label="Name" name={edit @draft.name}/>
      <label class="span-2">
        "Target, kg" <input inputmode="decimal" value={edit @draft.target} required/>
      </label>
      <h3 class="span-6">"Growth allowances"</h3>
      <RateField label="Estimated, %" rate={edit @draft.estimated}/>
      <RateField label="Calculated, %" rate={edit @draft.calculated}/>
      <RateField label="Weighed, %" rate={edit @draft.weighed}/>
      <h3 class="span-6">"Hinge"</h3>
      <PositionFields at={edit @draft.hinge_at}/>
      <label class="span-3">
        "The leg swings"
        <select value={edit @draft.swing}>
          for swing in Swing.all { <option value={swing.name}>{swing.label}</option> }
        </select>
      </label>
      <label class="span-3">
        "Through, degrees" <input inputmode="numeric" value={edit @draft.degrees} required/>
      </label>
    </div>
    <p class="outcome">
      "Y is measured from the aircraft's centerline. Give one leg's hinge, and the other's is its mirror image. For a single leg, such as a nose gear, make Y zero."
    </p>
  </FormDialog>
}

view RateField(label: Str, edit rate: Percent?) {
  <label class="span-2">{label} <input inputmode="decimal" value={edit @rate} required/></label>
}
