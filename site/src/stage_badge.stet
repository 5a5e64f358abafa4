import ../../src/progress { Progress }

pub view StageBadge(order: Progress) {
  match order.stage {
    :weaving => <span class="badge hue-1">"Weaving"</span>
    :waiting => <span class="badge">"Waiting"</span>
    :finished => <span class="badge success">"Finished"</span>
    :canceled => <span class="badge">"Canceled"</span>
  }
  if order.is_late { <span class="badge danger">"Late"</span> }
}
