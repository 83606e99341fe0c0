import icons { Icon }
import ../rules/moves { Method }

pub view MethodIcon(method: Method) {
  match method {
    :borrow => <Icon name={icons.ear}/>
    :adapt => <Icon name={icons.wrench}/>
    :discover => <Icon name={icons.lightbulb}/>
    :experiment => <Icon name={icons.flask_conical}/>
    :credit(_) => <Icon name={icons.notebook_pen}/>
    :mail(_) => <Icon name={icons.mail}/>
  }
}
