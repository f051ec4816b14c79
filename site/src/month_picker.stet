// The heading above a month of hours, with the buttons that turn to another.
import icons
import icons { Icon }
import time
import time { YearMonth }

pub view MonthPicker(edit month: YearMonth) {
  fn turn(months: Int) { @month = @month.plus_months(months) else @month }

  <div class="row">
    <button class="icon" aria-label="Previous month" on.click={turn(-1)}>
      <Icon name={icons.chevron_left}/>
    </button>
    <button class="icon" aria-label="Next month" on.click={turn(1)}>
      <Icon name={icons.chevron_right}/>
    </button>
    <h2>"{time.month_names[@month.month - 1]} {@month.year}"</h2>
    <small class="muted end wide-only">
      "Click an hour, or drag over a block. Times are CAT (UTC+2)."
    </small>
  </div>
}
