import icons { Icon }
import ../desk
import ./match_card { CreditCard, MatchCard, accept }

// Drawing a year's receipts at once would take seconds.
const batch_size = 30

pub view ToMatch() {
  var limit = batch_size
  live sure = desk.waiting.filter(it => it.is_sure())

  // Credit comes last, since a receipt may be for just the invoice that it would go to.
  live credit_count = (@limit - desk.waiting.size).clamp(0, desk.waiting_credits.size)

  <section class="screen to-match" tabindex="-1">
    <header>
      <hgroup>
        <h2>"Receipts and credit to match"</h2>
        <p>"Nobody gets a letter while one of these may be theirs."</p>
      </hgroup>
      if not @sure.is_empty() {
        <button class="primary" on.click={accept(@sure)}>
          <Icon name={icons.check_check}/>
          "Accept {@sure.size.with_noun("sure match", "sure matches")}"
        </button>
      }
    </header>
    for waiting in desk.waiting[..min(@limit, desk.waiting.size)] key waiting.unmatched.id {
      <MatchCard waiting={waiting}/>
    }
    for credit in desk.waiting_credits[..@credit_count] { <CreditCard credit={credit}/> }
    if desk.to_match_count > @limit {
      <button on.click={@limit += batch_size}>
        "Show more of the other {desk.to_match_count - @limit}"
      </button>
    }
    if desk.to_match_count == 0 {
      <div class="verdict green">
        <p class="stamp">"All matched"</p>
        <p>"No receipt is waiting. Paste the latest from the bank before you chase anyone."</p>
      </div>
    }
  </section>
}
