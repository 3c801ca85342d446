// What the calculator takes for granted, for someone who wants to check its answers by hand.
pub view Assumptions() {
  <section class="panel assumptions" aria-labelledby="assumptions-title">
    <h2 id="assumptions-title">"How it's worked out"</h2>
    <ul>
      <li>
        <b>"The clock"</b>
        " runs from your first message until the last byte reaches you. A link's delay is one way, "
        "and 1 KB is 1,000 bytes."
      </li>
      <li>
        <b>"First packet"</b>
        " is the time until the first packet that you keep has arrived. Once it starts is the rest "
        "of the file, divided by the rest of the time. A short last packet can catch up and make "
        "that seem faster than the slowest link, so it's capped at that link's speed."
      </li>
      <li>
        <b>"Every packet that's kept gets a reply,"</b>
        " called an acknowledgment. Replies, handshakes and the request are each a bare 40-byte "
        "header."
      </li>
      <li>
        <b>"The window"</b>
        " is how much of the file may be sent before a reply is needed. With slow start, it grows "
        "by a packet for each reply. One that lasts exactly a round trip leaves no wait, since a "
        "wait that comes only from rounding doesn't count."
      </li>
      <li>
        <b>"The server"</b>
        " spaces its packets to suit the slowest link. With nothing lost, sending sooner would "
        "only queue them at a router, and none would arrive earlier. With losses one could, since "
        "the timeout would run out sooner too."
      </li>
      <li>
        <b>"The bottleneck"</b>
        " is the largest cost. Sending is the file itself, headers and relaying together. It "
        "counts only for what faster links could save, since more speed can just turn sending "
        "into waiting."
      </li>
      <li>
        <b>"Slow start"</b>
        " is named for the waiting if an unlimited window would leave most of it, and would save "
        "no more than turning slow start off. Otherwise, it's the window."
      </li>
      <li>
        <b>"When sending is more than half"</b>
        " of the total, the handshake, distance and slow start are never named, though the window "
        "still may be. Sending is named in their place."
      </li>
      <li>
        <b>"Sending"</b>
        " is put down to relaying if that takes longer than the file and headers together. "
        "Otherwise, it's headers if they outweigh the file, or else the slowest link."
      </li>
      <li>
        <b>"More speed"</b>
        " is advised for the slowest link only if making every link twice as fast saves at least "
        "a tenth of the total. Times are compared before they're rounded."
      </li>
      <li>
        <b>"A lost packet"</b>
        " crosses every link, and is lost once, as it arrives. You throw away what follows it. A "
        "timeout after it began to leave, the server finishes the packet that it's sending, goes "
        "back, and sends on from there. Slow start then begins again from one packet. This is "
        "Go-Back-N, and real TCP usually recovers sooner."
      </li>
      <li>
        <b>"What losses cost"</b>
        " is the total less the total with nothing lost, and the other shares are those of that "
        "download. They're the bottleneck if they cost more than what would be named without them."
      </li>
      <li>
        <b>"If an unlimited window would save nothing,"</b>
        " the window is never named. In its place, it's lost packets if any are lost, and otherwise "
        "slow start."
      </li>
      <li>
        <b>"Nothing else goes wrong."</b>
        " Only the packets that you choose are lost, nobody shares the links, and computers take "
        "no time to think."
      </li>
    </ul>
  </section>
}
