import ./catalog { Kind }
import ./drawings { Picture }

view Page() {
  <main class="flow">
    <h1>"Room by Room"</h1>
    <div class="row">
      for kind in Kind.all {
        <figure><Picture article={:stock(kind)}/><figcaption>{kind.label}</figcaption></figure>
      }
    </div>
  </main>
}
