// What someone can do about an unkind reply. A teacher hides it, and a child tells the teacher.
import icons { Icon }
import widgets/dialog
import ../../src/account { Face }
import ../../src/replies { ShownReply }
import ../../src/reports
import ./hide_button { HideButton }

pub view ReplyActions(reply: ShownReply, me: Face) {
  if me.is_teacher {
    <HideButton writing={:reply(reply.id)} writer={reply.writer.name} is_hidden={reply.is_hidden}/>
  } else if reply.writer.id != me.id {
    <ReportButton reply={reply}/>
  }
}

view ReportButton(reply: ShownReply) {
  live reported_ids = Server.reports.mine()

  action report() {
    skip if running

    who_knows = if reply.writer.is_teacher {
      "All the teachers can see that you asked, even {reply.writer.name}."
    } else {
      "{reply.writer.name} won't be told that you asked."
    }

    if await dialog.confirm(
      "Does this reply feel unkind?",
      "Your teacher will read it. {who_knows}",
      accept: "Yes, tell my teacher",
    ) {
      await Server.reports.send(reply.id)
    }
  }

  if @reported_ids?.has(reply.id) == true {
    <span class="badge" role="status">"Your teacher will look at this"</span>
  } else {
    <button
      class="ghost small"
      aria-label="Tell the teacher about {reply.writer.name}'s reply"
      on.click={report()}
    >
      <Icon name={icons.flag}/>
      "Tell the teacher"
    </button>
  }
}
