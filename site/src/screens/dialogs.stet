// The one form that's open, whichever screen asked for it.
import ../rules/gear { Bundle, Circuit, Device, Rack }
import ./cable_form { CableForm }
import ./circuit_form { CircuitForm }
import ./device_form { DeviceForm }
import ./rack_form { RackForm }

pub type Subject =
  | new_device(Device)
  | device(Device)
  | rack(Rack)
  | circuit(Circuit?)
  | cables(Bundle)

var subject: Subject? = none

pub fn open(wanted: Subject) { @subject = wanted }

pub view OpenDialog() {
  shown = @subject else return

  match shown {
    :circuit(circuit) => <CircuitForm start={circuit} key={circuit?.id} on.close={@subject = none}/>
    :cables(bundle) => <CableForm start={bundle} key={bundle.id} on.close={@subject = none}/>
    :rack(rack) => <RackForm start={rack} on.close={@subject = none}/>
    :new_device(preset) => <DeviceForm
      start={preset}
      key={preset.name}
      is_new={true}
      on.close={@subject = none}
    />
    :device(device) => <DeviceForm
      start={device}
      key={device.id}
      is_new={false}
      on.close={@subject = none}
    />
  }
}
