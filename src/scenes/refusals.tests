// The codes that tell a client why it was refused.

import server/scenarios { Reply }
import ./shown { unread_lines }
import ./steps {
  mark_read, move_line, new_agent, reply_to, resolve, say, sign_up, split_off, take_on, with_server,
}

with scenarios

fn refusal(reply: Reply) -> (Int, Text) { (reply.status(), reply.text_at("error")) }

test "each refusal has its code" {
  with_server(() => {
    (ann, dana, eve) = (sign_up("ann"), new_agent("dana"), new_agent("eve"))
    _ = say(ann, "my laptop is dead")
    _ = say(dana, "is it plugged in?")
    _ = reply_to(ann, 2, "yes")
    expect refusal(split_off(ann, 3)) == (409, "needs_agent")
    expect refusal(resolve(dana, 1)) == (409, "unread")
    expect refusal(move_line(dana, 3, 9)) == (409, "no_such_conversation")
    expect refusal(mark_read(dana, [1, 9])) == (400, "no_such_line")
    expect unread_lines(dana) == [1, 3]
    expect take_on(dana, 1).status() == 204
    expect refusal(take_on(eve, 1)) == (409, "owned")
  })
}
