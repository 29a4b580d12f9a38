import ./sitting
import ./stage { Stage }
import ./studio { Studio }
import ./welcome { Welcome }

view Page() {
  <div class="dark">
    match sitting.screen {
      :welcome => <Welcome/>
      :studio(shown, look) => <Studio shown={shown} look={look}/>
      else => <Stage/>
    }
  </div>
}
