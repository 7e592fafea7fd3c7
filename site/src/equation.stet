// A sum laid out in a line, with a few words under each number to say what it is.

pub data Term { value: Text, caption: Text }

pub view Equation(left: Term, sign: Str, right: Term, answer: Term) {
  <p class="equation">
    <Part term={left}/>
    " {sign} "
    <Part term={right}/>
    " = "
    <Part term={answer}/>
  </p>
}

view Part(term: Term) {
  <span><b>{term.value}</b> " " <small>{term.caption}</small></span>
}
