.glass {
  --diameter: var(--bead-size, 2rem);
  display: inline-grid;
  place-items: center;
  flex: none;
  width: var(--diameter);
  height: var(--diameter);
  border-radius: 50%;
  background-image:
    radial-gradient(circle at 30% 22%, #fffd 0 6%, #fff0 34%),
    radial-gradient(circle at 42% 36%, #0000 52%, #2a140a4d 100%);
  box-shadow: 0 calc(var(--diameter) / 18) calc(var(--diameter) / 9) #2a140a59;
  color: #33200f;
  font: 700 calc(var(--diameter) / 2) / 1 var(--font-heading);
  text-transform: uppercase;
  user-select: none;
}
