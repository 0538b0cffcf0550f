import ./views/top_bar { TopBar }
import ./views/valley { Valley }

view Page() {
  <div class="page light">
    <TopBar/>
    <main>
      <div class="river">
        <Valley/>
      </div>
    </main>
  </div>
}
