// What someone sees before they're in the kitchen.
import ./dish_mark { DishMark }
import ./sign_in { SignInForm }

pub view Welcome() { <Doorway><SignInForm/></Doorway> }

pub view WaitingRoom() {
  task live { await Server.follow_changes() }

  <Doorway>
    <div class="card stack sign-in">
      <h1>"You're nearly in"</h1>
      <p>"Tell the cook that you're waiting. This page will open as soon as they let you in."</p>
      <button on.click={Server.sign_out("/")}>"Sign out"</button>
    </div>
  </Doorway>
}

view Doorway(children: view()) {
  <main class="doorway">
    <div class="pitch">
      <div class="dishes"><DishMark dish={:pickles}/><DishMark dish={:soup}/></div>
      <p class="name">"Too Sour " <em>"to Love"</em></p>
      <p class="lead">
        "Everyone has something to say about the soup. Find out which complaints really cost it, and what to change first."
      </p>
      <a href="/how-it-works">"See how it works"</a>
    </div>
    children()
  </main>
}
