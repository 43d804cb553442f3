// Why a device's upload or report is turned down. A check fails with one of these before anything
// is saved, and the handler answers with its `reply`.
import json { Json }
import server/http
import ./ids { Number }
import ./progress { Count }

// A list has the numbers of the documents that the refusal is for, in the order of the batch.
pub type Refusal =
  | number_reused(List<Number>)
  | clock_ahead(List<Number>)
  | clock_behind(List<Number>)
  | too_many_missing(Count)  // What the device's highest number would have become.

pub fn Refusal.reply(self) -> http.Response { http.json(409, json.encode(@body())) }

data Body is Json { error: Text, code: Text, numbers: List<Number>? = none, number: Count? = none }

fn Refusal.body(self) -> Body {
  // The device is told which refusal it is, and what it's for.
  claim match self {
    :number_reused(numbers) => result.code == "number_reused" and result.numbers == numbers
    :clock_ahead(numbers) => result.code == "clock_ahead" and result.numbers == numbers
    :clock_behind(numbers) => result.code == "clock_behind" and result.numbers == numbers
    :too_many_missing(number) => result.code == "too_many_missing" and result.number == number
  }

  match self {
    :number_reused(numbers) => Body {
      error: "These numbers belong to other documents, so nothing was stored.",
      code: "number_reused",
      numbers,
    }
    :clock_ahead(numbers) => Body {
      error: "These documents are dated over 24 hours ahead, so nothing was stored. Correct their dates.",
      code: "clock_ahead",
      numbers,
    }
    :clock_behind(numbers) => Body {
      error: "These documents are dated before 2020, so nothing was stored. Correct their dates.",
      code: "clock_behind",
      numbers,
    }
    :too_many_missing(number) => Body {
      error: "That number would leave over {progress.max_missing.with_commas()} missing, so nothing was stored.",
      code: "too_many_missing",
      number,
    }
  }
}
