// The newest reviews, from every driver or from the one who is signed in.
import router
import widgets/tabs
import ../../src/account
import ../../src/reviews
import ./layout { Shell }
import ./review_row { ReviewRow }

view ReviewsScreen(mine: Bool = false, before: Text? = none) at "/reviews" in Shell {
  live me = await Server.account.me()
  live page = await Server.reviews.newest(mine, before)

  <title>"Reviews"</title>
  <div class="stack feed">
    <h1>"Reviews"</h1>
    if @me.may.has(:review) {
      <tabs.Tabs
        id="whose"
        aria-label="Whose reviews"
        items={[false, true]}
        selected={mine}
        on.select={router.push("/reviews?mine={value}")}
      >
        view label(is_mine) {
          if is_mine { "Mine" } else { "Everyone's" }
        }
      </tabs.Tabs>
      <tabs.Panel id="whose"><ReviewList page={@page}/></tabs.Panel>
    } else {
      <ReviewList page={@page}/>
    }
    <nav class="row" aria-label="Pages">
      if before is not none { <a href="/reviews?mine={mine}">"Newest reviews"</a> }
      if @page.next is some(next) {
        <a href="/reviews?mine={mine}&before={next}" class="end">"Older reviews"</a>
      }
    </nav>
  </div>
}

view ReviewList(page: reviews.ReviewPage) {
  if page.reviews.is_empty() {
    <p class="empty">"There are no reviews here yet."</p>
  }
  <ul class="reviews" tabindex="-1">
    for review in page.reviews { <ReviewRow review={review} names_yard={true}/> }
  </ul>
}
