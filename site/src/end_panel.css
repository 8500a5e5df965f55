.ending { display: flex; flex-wrap: wrap; align-items: center; gap: 1rem }
.ending > div { flex: 1 1 12rem }
h1, p { margin: 0 }
.primary { max-width: 100%; padding-block: 0.25rem; white-space: normal }

.medal {
  display: grid;
  place-items: center;
  width: 4rem;
  height: 4rem;
  border-radius: 50%;
  background: radial-gradient(circle at 30% 22%, #fff3c2, #e9b430 55%, #b8800f);
  color: #5a3a00;
  font-size: 1.8rem;
}
