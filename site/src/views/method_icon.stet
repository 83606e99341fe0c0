import icons { Icon }
import ../art/gizmo { GadgetIcon }
import ../rules/gadgets { Gadget }
import ../rules/moves { Method }

// Each gadget fits just one kind of method, so its picture stands for both.
pub view MethodIcon(method: Method, gadget: Gadget?) {
  match method {
    _ if gadget is some(tool) => <GadgetIcon gadget={tool}/>
    :borrow => <Icon name={icons.ear}/>
    :adapt => <Icon name={icons.wrench}/>
    :discover => <Icon name={icons.lightbulb}/>
    :experiment => <Icon name={icons.flask_conical}/>
    :credit(_) => <Icon name={icons.notebook_pen}/>
    :mail(_) => <Icon name={icons.mail}/>
  }
}
