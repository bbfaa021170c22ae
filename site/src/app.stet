// A word book for the volunteers who build a Samoan course. The rules are in rules/, the book that
// this browser keeps is in store.stet, and each address has its file in screens/.
import calls { CallError }
import icons { Icon }
import router
import ./screens/course

pub view Layout(children: view()) {
  live section = router.segments().first() else ""

  <div class="shell side">
    <header>
      <a class="brand" href="/">
        <img src="/flower.svg" alt="" width="36" height="36"/>
        <span>"Word Book" <small>"Samoan course"</small></span>
      </a>
      <nav>
        <a href="/" aria-current={if @section is "" | "lessons" { "page" }}>
          <Icon name={icons.route}/>"Course"
        </a>
      </nav>
    </header>
    <main class="flow">children()</main>
  </div>
}

view NotFound(_error: CallError) at else in Layout {
  <title>"Not found · Word Book"</title>
  <h1>"There’s no such page"</h1>
  <p><a href="/">"Back to the course"</a></p>
}
