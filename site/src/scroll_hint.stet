import icons { Icon }

// It goes above something that has more to the side. `whole` is what there is to see.
pub view ScrollHint(whole: Str) {
  <p class="scroll-hint">"Scroll sideways to see all {whole}" <Icon name={icons.arrow_right}/></p>
}
