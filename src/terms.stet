// What a client agrees to pay for having a picture made.
import json { Json }
import sql { Row }
import ./money { Amount, Percent }

// How far a commissioned picture has come, in order.
pub type Stage = commissioned | sketch_approved | final_approved
pub Stage is Json
pub Stage is Row

pub data Percents { commissioned: Percent, sketch_approved: Percent, final_approved: Percent }

pub fn Percents.at(self, stage: Stage) -> Percent {
  match stage {
    :commissioned => @commissioned
    :sketch_approved => @sketch_approved
    :final_approved => @final_approved
  }
}

type Installments = Percents
  where it.commissioned + it.sketch_approved + it.final_approved == 100, "must add up to 100"

pub data Terms {
  fee: Amount,
  billed_percent: Installments,  // How much of the fee is billed on reaching each stage.
  canceled_percent: Percents,    // How much of it is charged in all, if it's canceled there.
}

pub Terms is Json { is_saved = true }

// Returns what each stage bills. It's the running total that's rounded, so no cent is lost.
pub fn Terms.installments(self) -> (Amount, Amount, Amount) {
  claim result.0 + result.1 + result.2 == @fee
  claim result.0 == money.share(@fee, @billed_percent.commissioned)
  claim result.0 + result.1 == money.share(@fee, 100 - @billed_percent.final_approved)

  // However it's rounded, no stage is a cent or more from its own percent of the fee.
  claim -100 < result.0.units * 100 - @fee.units * @billed_percent.commissioned < 100
  claim -100 < result.1.units * 100 - @fee.units * @billed_percent.sketch_approved < 100
  claim -100 < result.2.units * 100 - @fee.units * @billed_percent.final_approved < 100

  deposit = money.share(@fee, @billed_percent.commissioned)
  by_sketch = money.share(@fee, @billed_percent.commissioned + @billed_percent.sketch_approved)
  (deposit, by_sketch - deposit, @fee - by_sketch)
}

// All that the client is charged if they cancel at this stage.
pub fn Terms.cancellation_total(self, stage: Stage) -> Amount {
  claim result == money.share(@fee, match stage {
    :commissioned => @canceled_percent.commissioned
    :sketch_approved => @canceled_percent.sketch_approved
    :final_approved => @canceled_percent.final_approved
  })

  money.share(@fee, @canceled_percent.at(stage))
}
