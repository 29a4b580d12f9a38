import ./sitting
import ./stage { Stage }
import ./studio { Studio }

view Page() {
  <div class="dark">
    match sitting.screen {
      :studio(shown, look) => <Studio shown={shown} look={look}/>
      :welcome => <main class="flow">
        <h1>"Colors That Are Not There"</h1>
        <button class="primary" on.click={sitting.begin_next_trial()}>
          "Find my ghost colors"
        </button>
      </main>
      else => <Stage/>
    }
  </div>
}
