// The boxes in which a request for an exception shows its reason and its answer.

pub view ExceptionReason(reason: Str) { <RemarkBox label="Why it can't wait" text={reason}/> }

pub view ExceptionAnswer(coordinator: Str, is_declined: Bool, note: Str, ...div) {
  outcome = if is_declined { "declined it" } else { "granted the exception" }
  <RemarkBox label="{coordinator} {outcome}" text={note} .../>
}

view RemarkBox(label: Str, text: Str, ...div) {
  <div class="remark" ...>
    <small>{label}</small>
    if not text.is_blank() { <p class="message">{text}</p> }
  </div>
}
