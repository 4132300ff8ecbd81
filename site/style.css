@import "stet/look";

@palette { color: #7a3e8e; gray: warm }

:root { --radius: 0.7rem; --font-heading: ui-rounded, "Nunito", var(--font-sans) }

.lobby { max-width: 28rem; margin-block-start: 8vh }
.lobby > hgroup { display: grid; justify-items: center; gap: 0.25rem; text-align: center }
.lobby > hgroup > svg { width: 3rem; height: 3rem; color: var(--primary-text) }
.lobby > hgroup > strong { font-size: 1.75rem }

.sign-in { width: 100%; max-width: 24rem; margin-inline: auto }
.signed-out { visibility: hidden }
.sign-in-again { width: 26rem; border: 0; background: none; box-shadow: none }
.sign-in-again[open] { display: grid; gap: 1rem }
.sign-in-again > .row { order: -1 }
.sign-in-again::backdrop { background: var(--background) }
fieldset[name=code] { display: contents }
