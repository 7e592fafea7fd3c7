// A sum laid out in a line, with a few words under each number to say what it is.

pub data Term { value: Text, caption: Text }

pub view Equation(left: Term, sign: Str, right: Term, answer: Term) {
  <div class="equation">
    <Part term={left}/>
    <div class="sign">{sign}</div>
    <Part term={right}/>
    // A sum that's too long for one line breaks before its “=”, and never after it.
    <div class="answer">
      <div class="equals">"="</div>
      <Part term={answer}/>
    </div>
  </div>
}

view Part(term: Term) {
  <span><b>{term.value}</b> " " <small>{term.caption}</small></span>
}
